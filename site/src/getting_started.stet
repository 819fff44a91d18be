// What the admin sees on the console of an empty vault.
import router
import widgets/toasts
import ../../src/sample
import ./layout { Field }

pub view GettingStarted() {
  live can_load = Server.sample.can_load()

  if @can_load != true { return }
  <div class="columns">
    <div class="card stack">
      <h2>"Set up your vault"</h2>
      <p>
        "Add your labs, and invite a curator, a greenhouse manager and a head for each lab. The curator then adds the lines."
      </p>
      <div><a class="button primary" href="/people">"Add labs and people"</a></div>
    </div>
    <form
      class="card"
      on.submit={
        await Server.sample.load(form)
        toasts.show(
          "The sample is loading. Sign in as any of these people to try it.",
          kind: :success,
          duration: 10s,
        )
        router.push("/people")
      }
    >
      <h2>"Or try it with a sample"</h2>
      <p>
        "This adds nine invented lines, two labs, seven people and their requests. They can't be removed, so use a server that you'll throw away."
      </p>
      <Field
        label="A password for the sample's people"
        name="password"
        type="password"
        required
        autocomplete="new-password"
      />
      <div><button>"Load the sample"</button></div>
    </form>
  </div>
}
