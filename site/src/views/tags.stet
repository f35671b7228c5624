// A pupil's notes, each as an icon and a few words.
import icons { Icon }
import ../rules/pupil { Notes }

pub table Tag | label: Str                  | icon: icons.Drawing {
  short       | "Short"                     | icons.arrow_down_to_line
  tall        | "Tall"                      | icons.arrow_up_to_line
  left_handed | "Left-handed"               | icons.hand
  left_ear    | "Hears better on the left"  | icons.ear
  right_ear   | "Hears better on the right" | icons.ear
  front       | "Needs the front"           | icons.presentation
  chatty      | "Chatty"                    | icons.message_circle
  kept_apart  | "Kept apart"                | icons.zap
  helpers     | "Needs a helper"            | icons.handshake
  desks       | "Needs a suitable desk"     | icons.armchair
  protected   | "Protected"                 | icons.shield
}

fn Tag.fits(self, notes: Notes) -> Bool {
  match self {
    :short => notes.height == :short
    :tall => notes.height == :tall
    :left_handed => notes.is_left_handed
    :left_ear => notes.better_ear is some(:left)
    :right_ear => notes.better_ear is some(:right)
    :front => notes.needs_front
    :chatty => notes.is_chatty
    :kept_apart => not notes.keep_from.is_empty()
    :helpers => not notes.helpers.is_empty()
    :desks => not notes.suitable_desks.is_empty()
    :protected => notes.is_protected
  }
}

pub fn tags_for(notes: Notes) -> List<Tag> { Tag.all.filter(tag => tag.fits(notes)) }

pub view TagIcons(notes: Notes) {
  <span class="tag-icons">
    for tag in tags_for(notes) { <Icon name={tag.icon}/> }
  </span>
}
