import ./scene/scene { Scene }

view Page() {
  <main class="dark" style.width="720px"><Scene/></main>
}
