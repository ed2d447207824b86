import ./art/scene { Scene }
import ./disputes { disputes }

view Page() {
  <main class="light gallery">
    for dispute in disputes key dispute.title { <Scene dispute={dispute}/> }
  </main>
}
