import ./views/plank_screen { PlankScreen }

view Page() {
  <div class="page">
    <header class="masthead">
      <img src="/icon.svg" alt="" width="40" height="40"/>
      <h1>"The Steady Wheelbarrow Pen"</h1>
      <p class="muted">"Loses the wobble. Keeps the corners."</p>
    </header>
    <PlankScreen/>
  </div>
}
