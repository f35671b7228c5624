// Says how each need is checked, so that a teacher can judge how far to trust it.
import icons { Icon }
import widgets/dialog
import ../rules/needs { Need }
import ./need_icons { icon_for }

table how_checked(need: Need) -> (Str, Str) {
  :front        => ("The front", "That’s the first row of desks, or of tables, but not the far end of a table of 6.")
  :hearing      => ("Hearing", "You speak from the board, which shouldn’t be on a pupil’s weaker side.")
  :partner_side => ("A partner’s side", "In rows and pairs, a pupil’s only partner shouldn’t be on their weaker side.")
  :sight        => ("Sight lines", "A taller pupil in the same row or the next hides the middle of the board if they’re in line with it. A tall one hides it from a short one for two rows.")
  :elbows       => ("Elbow room", "A left-hander bumps a right-hander who sits at their left.")
  :helper       => ("Helpers", "One of a pupil’s helpers should be their partner, beside them or at their table.")
  :desk         => ("Suitable desks", "If you mark desks in a pupil’s notes, they should sit at one of those.")
  :quiet        => ("Chatty neighbors", "Neighbors sit side by side, one behind the other, or at one table. An aisle parts them.")
  :distance     => ("Keeping apart", "Choose who shouldn’t be a pupil’s neighbors in their notes. In rows and pairs, they shouldn’t sit diagonally next to each other either, unless an aisle parts them.")
}

// The children list the keyboard's shortcuts.
pub view HelpDialog(children: view(), on.close) {
  <dialog.Dialog class="help" aria-label="What’s checked" on.close={on.close()}>
    <div class="stack">
      <header class="row">
        <h2>"What’s checked"</h2>
        <button class="end" on.click={on.close()}>"Close"</button>
      </header>
      <ul class="problems">
        for need in Need.all {
          (title, detail) = how_checked(need)
          <li>
            <span class="need-badge" data-need={need}><Icon name={icon_for(need)}/></span>
            <span><strong>"{title}. "</strong>{detail}</span>
          </li>
        }
        <li>
          <span class="need-badge repeat"><Icon name={icons.repeat}/></span>
          <span>
            <strong>"Old partners. "</strong>
            "Partners sit side by side or at one table. New ones are preferred, but needs come first."
          </span>
        </li>
        <li>
          <span class="need-badge protected"><Icon name={icons.shield}/></span>
          <span>
            <strong>"Protected needs. "</strong>
            "These are mended first. No suggestion or shuffle leaves a protected pupil with more "
            "broken needs of any one kind, though you can still swap them by hand."
          </span>
        </li>
      </ul>
      children()
    </div>
  </dialog.Dialog>
}
