// The icon that stands for each need, on the plan, in the list of broken needs and in the help.
import icons
import ../rules/needs { Need }

pub table icon_for(need: Need) -> icons.Drawing {
  :front        => icons.presentation
  :hearing      => icons.ear
  :partner_side => icons.ear_off
  :sight        => icons.eye_off
  :elbows       => icons.hand
  :helper       => icons.handshake
  :desk         => icons.armchair
  :quiet        => icons.message_circle
  :distance     => icons.zap
}
