// The job's title, as a sign in the shop's window.
import ../rules/fit { Fit }

pub view Sign(fit: Fit) {
  // A new key hangs a new sign, which swings into place.
  <Board key={fit.occupation.title}>
    <h3>{fit.occupation.title}</h3>
    <p class="summary">{fit.occupation.summary}</p>
    if not fit.occupation.qualifications.is_empty() {
      <ul class="holds" aria-label="Their qualifications">
        for held in fit.occupation.qualifications { <li>{held.label}</li> }
      </ul>
    }
  </Board>
}

pub view BlankSign() {
  <Board><p class="blank" aria-hidden="true">"?"</p></Board>
}

view Board(children: view()) {
  <div class="sign">
    <svg viewBox="0 0 200 24" aria-hidden="true">
      <path d="M4 25 100 4l96 21"/>
      <circle cx="100" cy="4" r="3.5"/>
    </svg>
    <div class="board">
      <p class="wanted">"Help wanted"</p>
      children()
    </div>
  </div>
}
