// The page: the mountain fills the window, and everything else lies over it.
import ./stage { Stage }

view Page() {
  <main class="dark">
    <Stage/>
  </main>
}
