// What a figure can be about.
import json { Json }

// A session is given by its number, from 1, and a task by its name.
pub type Subject = whole_study | each_session | session(Int) | task(Text) | other

pub Subject is Json
