// The crews, and who is in each.
import ../../src/crews
import ./layout { Shell }

view CrewsScreen() at "/" in Shell {
  live all_crews = await Server.crews.list()

  <h1>"Crews"</h1>
  <ul class="list">
    for crew in @all_crews { <li>{crew.name}</li> }
  </ul>
  <form
    class="row"
    on.submit={
      await Server.crews.add(form)
      form.reset()
    }
  >
    <div><input name="name" aria-label="New crew" placeholder="New crew" required/></div>
    <button>"Add crew"</button>
  </form>
}
