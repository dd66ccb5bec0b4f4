import icons { Icon }
import ../state

pub view Welcome() {
  <main class="welcome">
    <div class="pitch">
      <h2>"Take it one room at a time."</h2>
      <p>
        "After a fire, your insurer asks for a list of everything you lost. "
        "Make it here, see what your policy should pay, and keep track of the money that's held back."
      </p>
      <div class="row">
        <button class="primary" on.click={state.open_own_sheet()}>"Start my sheet"</button>
        <button on.click={state.open_example()}>"Look at an example"</button>
      </div>
      <small class="muted">
        <Icon name={icons.lock}/>"There's no account. What you type stays in this browser."
      </small>
    </div>
    <House/>
    <ol>
      <li>
        <h3>"List what you lost"</h3>
        "Give each thing's age and what a new one costs. Leave a blank where you aren't sure, and come back to it."
      </li>
      <li>
        <h3>"See the first payment"</h3>
        "Enter your deductible and limits. Most policies begin by paying what your things were worth after wear."
      </li>
      <li>
        <h3>"Claim the rest back"</h3>
        "Add a receipt as you replace each thing, and see how much more you could ask for before time runs out."
      </li>
    </ol>
  </main>
}

view House() {
  <div class="house" aria-hidden="true">
    <div class="roof"></div>
    <div class="done"><Icon name={icons.bed_double}/>"Bedroom"</div>
    <div><Icon name={icons.bath}/>"Bathroom"</div>
    <div><Icon name={icons.lamp_desk}/>"Office"</div>
    <div class="done"><Icon name={icons.sofa}/>"Living room"</div>
    <div class="done"><Icon name={icons.cooking_pot}/>"Kitchen"</div>
    <div><Icon name={icons.bike}/>"Garage"</div>
  </div>
}
