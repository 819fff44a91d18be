// The form for a new request.
import router
import ../../share/packet { Packet, Seeds, last_seeds }
import ../../src/requests
import ../../src/rows { Reason }
import ./addresses { request_address }
import ./forms { NumberField }

// The screen keeps `seeds`, so that its gauge can follow the typing.
pub view RequestForm(code: Text, packet: Packet, edit seeds: Seeds?) {
  fn send(purpose: Reason) {
    wanted = @seeds else return
    (lab, number) = await Server.requests.submit(code, wanted, purpose)
    router.push(request_address(lab, number))
  }

  // The purpose is unpublished work, and a lab's computers are often shared.
  <form class="card" data-never-store="" on.submit={await send(form)}>
    <h2>"Request seed"</h2>
    <NumberField label="How many seeds" value={edit @seeds}/>
    if @seeds is some(wanted) {
      <Forecast packet={packet} ahead={packet.promised} seeds={wanted}/>
    }
    <div><label>"What it's for" <textarea name="purpose" required></textarea></label></div>
    <footer>
      <small class="muted">"No other lab will see this."</small>
      <button class="primary">"Send the request"</button>
    </footer>
  </form>
}

// Says what a request of this size would need.
pub view Forecast(packet: Packet, ahead: Int, seeds: Int) {
  live left = packet.left_after(ahead + seeds)

  <div class="forecast" role="status">
    match packet.depth(ahead + seeds) {
      :ordinary => <p class="alert success">
        "That leaves {@left} alive. It needs your lab head, then the curator."
      </p>
      :into_reserve => <p class="alert warning">
        "That leaves {@left} alive, under the reserve of {packet.reserve}. It also needs the greenhouse to commit bench space."
      </p>
      :into_last_seeds => <p class="alert danger">
        "That's too many. A line keeps its last {last_seeds} living seeds."
      </p>
    }
  </div>
}
