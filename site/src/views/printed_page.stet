// What the printed list and a printed request have in common.
import widgets/dialog

// On the screen it's a dialog, whose buttons aren't printed. style.css hides the page behind it.
pub view PrintedPage(title: Str, on.close, children: view(), ...dialog.Dialog) {
  <dialog.Dialog class="printed-page" on.close={on.close()} ...>
    <div class="row">
      <h2>{title}</h2>
      <button class="primary end" on.click={Window.print()}>"Print or save as PDF"</button>
      <button on.click={on.close()}>"Close"</button>
    </div>
    children()
  </dialog.Dialog>
}

// Whose claim it is. `children` are any further facts for the same line.
pub view Facts(family: Str, claim_number: Str, children: view()) {
  <p class="row facts">
    if not family.is_blank() { <span>{family}</span> }
    if not claim_number.is_blank() { <span>"Claim {claim_number}"</span> }
    children()
  </p>
}
