// The dialogs that introduce each keeper, and explain how a tortoise is kept. Each opens with the
// focus at its top, or a short window would scroll down to its only button.
import widgets/dialog
import ../art/portraits { Cameo }
import ../rules/keepers { Keeper }
import ../story/cast { calling, character_of, note_for, signature_for, tell_afternoons }
import ./unsaved { UnsavedSign }

pub view Handover(keeper: Keeper, name: Str, on.close) {
  <dialog.AlertDialog class="letter" aria-label="A new keeper" on.close={on.close()}>
    <div class="introduction" tabindex="-1" autofocus>
      <Cameo keeper={keeper}/>
      <div>
        <small>"In {keeper.from}, {name} passes to"</small>
        <h2>"{keeper.full_name()}, {calling(keeper)}"</h2>
      </div>
    </div>
    <UnsavedSign/>
    <blockquote>{note_for(keeper, name)}<cite>{signature_for(keeper)}</cite></blockquote>
    <p>
      "{keeper.first_name} can spare "
      <b>"{tell_afternoons(keeper)}. "</b>
      {character_of(keeper)}
    </p>
    if keeper == :edith { <Advice/> }
    <button class="primary" on.click={on.close()}>"Go into the garden"</button>
  </dialog.AlertDialog>
}

pub view Help(on.close) {
  <dialog.Dialog class="letter" aria-label="How to keep a tortoise" on.close={on.close()}>
    <h2 tabindex="-1" autofocus>"How to keep a tortoise"</h2>
    <Advice/>
    <p>
      "Spring's food swells the front of her shell, summer's the flanks and autumn's the back. "
      "Fat years leave golden horn, and lean ones dark. Drought reddens it, and cold dulls it. "
      "She walks fastest between the ages of 12 and 84."
    </p>
    <p>
      <b>"Leave instructions "</b>
      "to have a bed replanted when it's bare, a crossing rebuilt or her shelter changed. "
      "Your own chores come first, then the list from the top, and then the keeper's habits, which leave alone whatever has a line. "
      "Cancelling an instructed chore skips it for this year."
    </p>
    <p>
      <b>"Ask to be fetched, "</b>
      "and a keeper who's left to it stops before any year with a season of lawn grass. "
      "To insist, leave it to them again."
    </p>
    <button class="primary" on.click={on.close()}>"Close"</button>
  </dialog.Dialog>
}

view Advice() {
  <ul>
    <li>
      <b>"Plant for all three seasons. "</b>
      "The tortoise walks to the best food that she can reach before the day cools."
    </li>
    <li>
      <b>"Build crossings. "</b>
      "The far beds are richer, but may be too far on a cold day. Crops and crossings both wear out."
    </li>
    <li><b>"Match her shelter to the winter, "</b>"or she'll burn up what she ate."</li>
    <li>
      <b>"Be steady. "</b>
      "Good years leave wide bands. Feast and famine raise her plates into peaks."
    </li>
  </ul>
}
