// Chooses the message beside the pond.
import ./lesson { Lesson }
import ./moves { Refusal }
import ./notes { Notes }
import ./pond { Pond }
import ./refutations { Refutation }
import ./trials { Trial }
import ./wording

// All that the message depends on.
pub data Situation {
  pond: Pond,
  notes: Notes,
  trial: Trial? = none,
  refutation: Refutation? = none,
  is_solved: Bool = false,
  lesson: Lesson? = none,
  is_explained: Bool = false,
  refusal: Refusal? = none,
  has_lost_work: Bool = false,
  has_failed_to_save: Bool = false,
}

// Its parts, from the top. `aside_in_motion` follows the text, unless the player wants less motion.
// A crowded message is set tighter on a phone.
pub data Message {
  warning: Text?,
  trial_title: Text?,
  heading: Text?,
  text: Text,
  aside_in_motion: Text?,
  is_crowded: Bool,
}

pub fn Message.of(now: Situation) -> Message {
  reminder = reminder_of_twins(now)
  has_warning = now.has_lost_work or now.has_failed_to_save
  Message {
    warning: if now.has_lost_work { wording.lost_work } else { none },
    trial_title: now.trial.map(trial => wording.trial_title(trial.supposed, now.refutation)),
    heading: if now.is_solved { wording.win_heading } else { none },
    text: text(now, reminder),
    aside_in_motion: if now.is_solved { wording.offer_to_lead } else { none },
    is_crowded: now.trial is not none and (has_warning or reminder is not none),
  }
}

// A refusal takes the place of a dead end's words, but mustn't hide that Rule out would take more
// than one arrow.
fn reminder_of_twins(now: Situation) -> Text? {
  found = try now.refutation
  if now.refusal is none or found.twins.is_empty() { none } else { wording.verdict(found) }
}

// The first of these that applies is shown.
fn text(now: Situation, reminder: Text?) -> Text {
  if now.is_solved { return wording.win }
  if now.lesson is some(lesson) {
    return if now.is_explained { lesson.reason } else { lesson.nudge }
  }

  if now.refusal is some(reason) {
    var sentences: List<Text> = [wording.refusal(reason)]

    // These say to lift a duck, and a trial may hold every one that would do.
    if now.trial is not none and reason is :no_ducks_left | :too_many_arms(_) {
      sentences.push(wording.way_out_of_trial)
    }

    if reminder is some(verdict) { sentences.push(verdict) }
    return sentences.join(" ")
  }

  if now.refutation is some(found) { return wording.refutation(found) }
  wording.progress(now.pond, now.notes)
}
