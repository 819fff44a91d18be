// The first screen, with whatever is waiting for the user.
import ../../src/account
import ../../src/grow_outs
import ../../src/lines
import ../../src/reading
import ./getting_started { GettingStarted }
import ./layout { Shell }
import ./request_cards { RequestCards }

view ConsoleScreen() at "/" in Shell {
  live me = await Server.account.me()
  live open = await Server.reading.open_requests()
  live all_lines = await Server.lines.list()
  live today = await Server.lines.today()
  live yours = @open.filter(card => card.is_your_turn)
  live others = @open.filter(card => not card.is_your_turn)
  live weak_count = @all_lines.count(line => line.packet.alive() < line.packet.reserve)
  live due_count =
    @all_lines.count(line => line.packet.germination.is_due(@today) and line.running_test is none)

  <header>
    <hgroup>
      <h1>"Console"</h1>
      <p>{@me.lab else "The barley genetics collection"}</p>
    </hgroup>
    if @me.lab is not none { <a class="button primary" href="/lines">"Request seed"</a> }
  </header>
  <dl class="stats">
    <div><dt>"Waiting for you"</dt><dd>{@yours.size}</dd></div>
    <div><dt>"Open requests"</dt><dd>{@open.size}</dd></div>
    <div><dt>"Lines in the vault"</dt><dd>{@all_lines.size}</dd></div>
    <div>
      <dt>"Lines under their reserve"</dt><dd class.warning={@weak_count > 0}>{@weak_count}</dd>
    </div>
    if @me.duties.has(:curate) {
      <div class="due-count">
        <dt><a href="/testing">"Due lines not being tested"</a></dt>
        <dd class.warning={@due_count > 0}>{@due_count}</dd>
      </div>
    }
  </dl>
  if @me.duties.has(:manage_people) { <GettingStarted/> }
  if @me.duties.has(:curate) { <HarvestNotice/> }

  if not @yours.is_empty() {
    <section><h2>"Waiting for you"</h2><RequestCards cards={@yours} class="yours"/></section>
  }
  if not @others.is_empty() {
    <section><h2>"Under way"</h2><RequestCards cards={@others} class="others"/></section>
  }
  if @open.is_empty() {
    <p class="empty">"There are no open requests for you to see."</p>
  }
}

view HarvestNotice() {
  live all_grow_outs = Server.grow_outs.list()
  live count = (@all_grow_outs else []).count(it => it.growth is :harvested(_))

  if @count > 0 {
    <p class="alert primary">
      <span>
        "{@count.with_noun("harvest is", "harvests are")} waiting to be tested and stocked. "
        <a href="/greenhouse">"Go to the greenhouse"</a>
      </span>
    </p>
  }
}
