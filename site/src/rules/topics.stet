// What a consent sheet has to mention. This only looks for words, and can't tell what they mean.
import unicode
import ./design { Design, Involves }

pub table Topic | label: Str                      | stems: Str {
  voluntary     | "that taking part is voluntary" | "voluntar,your choice,up to you"
  withdrawal    | "the right to withdraw"         | "withdraw,stop at any,leave at any"
  risks         | "the risks"                     | "risk"
  privacy       | "how data is protected"         | "confidential,anonym,de identif"
  contact       | "whom to contact"               | "contact,@"
  recording     | "the audio or video recording"  | "recording,videotap,audiotap,video record,audio record,filmed"
  sensors       | "the body sensors"              | "sensor,electrode,eeg,mri,eye track,heart rate"
  distress      | "the upsetting content"         | "upset,distress,disturbing"
  debriefing    | "the debriefing"                | "debrief,full purpose,withheld"
}

pub table standard_sentence(topic: Topic) -> Str {
  :voluntary  => "Taking part is voluntary."
  :withdrawal => "You may withdraw at any time, without giving a reason and without penalty."
  :risks      => "Please ask about any risks before you agree to take part."
  :privacy    => "Your data will be kept confidential."
  :contact    => "If you have questions, contact the researcher."
  :recording  => "An audio or video recording will be made of you."
  :sensors    => "You may be asked to wear sensors on your body."
  :distress   => "You may find some of the material upsetting."
  :debriefing => "Some details are withheld for now, and will be explained in a debriefing at the end."
}

spec fn has_task_with(design: Design, involves: Involves) -> Bool {
  any session in design.sessions {
    any task in session.tasks { task.involves == involves }
  }
}

// Whether participants have to be told of this before they agree.
pub spec fn is_owed(topic: Topic, design: Design) -> Bool {
  topic is :voluntary | :withdrawal | :risks | :privacy | :contact
    or (topic == :recording and has_task_with(design, :recording))
    or (topic == :sensors and has_task_with(design, :sensors))
    or (topic == :distress and has_task_with(design, :distress))
    or (topic == :debriefing and has_task_with(design, :deception))
}

pub fn is_required(topic: Topic, design: Design) -> Bool {
  claim result == is_owed(topic, design)

  involved = design.tasks().map(task => task.involves)
  match topic {
    :recording => involved.has(:recording)
    :sensors => involved.has(:sensors)
    :distress => involved.has(:distress)
    :debriefing => involved.has(:deception)
    else => true
  }
}

pub fn required(design: Design) -> List<Topic> {
  claim every topic: Topic { result.has(topic) == is_owed(topic, design) }

  Topic.all.filter(topic => is_required(topic, design))
}

// A stem has to begin a word, so that "asterisk" says nothing about risks. An "@" is in the middle
// of an address. Every other mark counts as a space.
pub fn is_mentioned(topic: Topic, sheet: Str) -> Bool {
  var letters = ""
  for char in unicode.lower(sheet).chars {
    letters.push_char(if unicode.is_letter(char) or char == '@' { char } else { ' ' })
  }

  text = " " + letters.words().list().join(" ")
  topic.stems.split(',')
    .list()
    .any(stem => text.contains(if stem == "@" { stem } else { " {stem}" }))
}
