// Requests just as earlier versions of the page saved them. They have to keep opening, so don't
// bring them up to date.
import ../rules/study { Study }

// Its two corrections are to times after "less than" and "under", which were then no part of a
// figure.
pub const without_bounds = `{"title":"","summary":"","researcher":"","email":"","supervisor":"","approval":"","design":{"conditions":[{"id":1,"name":""}],"sessions":[{"id":1,"place":"lab","seats":1,"tasks":[],"credits":0.50}]},"goal":40,"dropout":10,"rate":"half_per_30","lab_hours_a_week":10,"requirements":[],"untested_requirements":"","sheet":"You rest for less than 5 minutes. You wait under 2-3 minutes.","corrections":[{"context":"you rest for less than <this> .","subject":"other"},{"context":"you wait under 2 - <this> .","subject":"other"}]}`

// The example with no term and no gap, and with a correction to "two sessions".
pub const without_term = `{"title":"Does a short nap protect new memories?","summary":"Learn some word pairs, take a break, and find out how many stayed with you overnight.","researcher":"Maya Okafor","email":"m.okafor@example.edu","supervisor":"Dr. Lena Brandt","approval":"PSY-0412","design":{"conditions":[{"id":1,"name":"Nap"},{"id":2,"name":"Quiet rest"},{"id":3,"name":"Puzzles"}],"sessions":[{"id":1,"place":"lab","seats":3,"tasks":[{"id":1,"name":"Intro","minutes":5,"skipped_by":[],"involves":"nothing"},{"id":2,"name":"Word learning","minutes":12,"skipped_by":[],"involves":"nothing"},{"id":3,"name":"EEG setup","minutes":10,"skipped_by":[2,3],"involves":"sensors"},{"id":4,"name":"Lights out","minutes":25,"skipped_by":[3],"involves":"nothing"},{"id":5,"name":"Jigsaw","minutes":20,"skipped_by":[1,2],"involves":"nothing"},{"id":6,"name":"Recall test","minutes":6,"skipped_by":[],"involves":"nothing"}],"credits":1.00},{"id":2,"place":"online","seats":1,"tasks":[{"id":1,"name":"Delayed recall","minutes":9,"skipped_by":[],"involves":"nothing"},{"id":2,"name":"Sleep diary","minutes":4,"skipped_by":[],"involves":"nothing"}],"credits":0.50}]},"goal":90,"dropout":15,"rate":"half_per_30","lab_hours_a_week":10,"requirements":[{"type":"age","youngest":18,"oldest":30},{"type":"answer","question":"english","refused":["learning"]},{"type":"answer","question":"sleep","refused":["short_sleep"]},{"type":"answer","question":"caffeine","refused":["much_caffeine"]},{"type":"answer","question":"medication","refused":["medicated"]}],"untested_requirements":"","sheet":"You are invited to take part in a study of how rest affects memory. You will learn pairs of words, take a break, and then be asked what you remember.\n\nThere are two sessions. The first session is in the lab and takes about 45 minutes. The second session is online the next day, and takes 15 minutes. Please avoid caffeine for 4 hours before you come in.\n\nYou will receive 1 credit for the study.\n\nTaking part is voluntary, and you may withdraw at any time without penalty. The risks are no greater than those of daily life. Your answers are confidential. If you have questions, contact Maya Okafor.","corrections":[{"context":"there are <this> .","subject":"other"}]}`

// Its term doesn't say whether slots start on the quarter hour. Four people do 50 minutes, and 20
// the next day, with a reset of 7.
pub const without_quarter_hour = `{"title":"Does a short nap protect new memories?","summary":"","researcher":"Maya Okafor","email":"m.okafor@example.edu","supervisor":"Dr. Lena Brandt","approval":"PSY-0412","design":{"conditions":[{"id":0,"name":"A"}],"sessions":[{"id":1,"place":"lab","seats":1,"tasks":[{"id":1,"name":"Puzzles","minutes":50,"skipped_by":[],"involves":"nothing"}],"credits":1.00},{"id":2,"place":"lab","seats":1,"tasks":[{"id":1,"name":"Puzzles","minutes":20,"skipped_by":[],"involves":"nothing"}],"credits":0.50,"gap":1}]},"goal":4,"dropout":0,"rate":"half_per_30","lab_hours_a_week":10,"term":{"first_day":"2027-02-01","last_day":"2027-04-30","week":[{"opens":540,"closes":1020},{"opens":540,"closes":1020},{"opens":540,"closes":1020},{"opens":540,"closes":1020},{"opens":540,"closes":1020},null,null],"closures":[],"reset":7},"requirements":[],"untested_requirements":"","sheet":"","corrections":[]}`

// The example with a length of 90 for session 1, and "15 minutes" corrected to each session. The
// page still writes just this.
pub const with_length_and_correction = `{"title":"Does a short nap protect new memories?","summary":"Learn some word pairs, take a break, and find out how many stayed with you overnight.","researcher":"Maya Okafor","email":"m.okafor@example.edu","supervisor":"Dr. Lena Brandt","approval":"PSY-0412","design":{"conditions":[{"id":1,"name":"Nap"},{"id":2,"name":"Quiet rest"},{"id":3,"name":"Puzzles"}],"sessions":[{"id":1,"place":"lab","seats":3,"tasks":[{"id":1,"name":"Intro","minutes":5,"skipped_by":[],"involves":"nothing"},{"id":2,"name":"Word learning","minutes":12,"skipped_by":[],"involves":"nothing"},{"id":3,"name":"EEG setup","minutes":10,"skipped_by":[2,3],"involves":"sensors"},{"id":4,"name":"Lights out","minutes":25,"skipped_by":[3],"involves":"nothing"},{"id":5,"name":"Jigsaw","minutes":20,"skipped_by":[1,2],"involves":"nothing"},{"id":6,"name":"Recall test","minutes":6,"skipped_by":[],"involves":"nothing"}],"slot":90,"credits":1.00},{"id":2,"place":"online","seats":1,"tasks":[{"id":1,"name":"Delayed recall","minutes":9,"skipped_by":[],"involves":"nothing"},{"id":2,"name":"Sleep diary","minutes":4,"skipped_by":[],"involves":"nothing"}],"credits":0.50,"gap":1}]},"goal":90,"dropout":15,"rate":"half_per_30","lab_hours_a_week":10,"term":{"first_day":"2027-02-01","last_day":"2027-04-30","week":[{"opens":780,"closes":1020},{"opens":780,"closes":1020},{"opens":780,"closes":1020},{"opens":780,"closes":1020},{"opens":780,"closes":1020},null,null],"closures":[],"reset":15,"on_quarter_hour":false},"requirements":[{"type":"age","youngest":18,"oldest":30},{"type":"answer","question":"english","refused":["learning"]},{"type":"answer","question":"sleep","refused":["short_sleep"]},{"type":"answer","question":"caffeine","refused":["much_caffeine"]},{"type":"answer","question":"medication","refused":["medicated"]}],"untested_requirements":"","sheet":"You are invited to take part in a study of how rest affects memory. You will learn pairs of words, take a break, and then be asked what you remember.\n\nThere are two sessions. The first session is in the lab and takes about 45 minutes. The second session is online the next day, and takes 15 minutes. Please avoid caffeine for 4 hours before you come in.\n\nYou will receive 1 credit for the study.\n\nTaking part is voluntary, and you may withdraw at any time without penalty. The risks are no greater than those of daily life. Your answers are confidential. If you have questions, contact Maya Okafor.","corrections":[{"context":"the second session is online the next day , and takes <this> .","subject":"each_session","place":{"source":"sheet","from":288,"to":298}}]}`

pub fn opened(saved: Str) -> Study { Study.read(saved) else panic("it didn't open") }
