// The first screen lists the user's estates.
import ../../src/estates
import ./layout { Field, Shell }

view HomeScreen() at "/" in Shell {
  live listed = await Server.estates.list()

  <h1>"Estates"</h1>
  <ul class="list">
    for estate in @listed { <li>{estate.name}</li> }
  </ul>
  <form
    on.submit={
      _ = await Server.estates.open(form)
      form.reset()
    }
  >
    <Field label="Who has died?" name="name" required/>
    <button class="primary">"Open the estate"</button>
  </form>
}
