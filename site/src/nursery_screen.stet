// One nursery, as the garden's staff see it.
import ../../src/nurseries
import ./layout { Shell }
import ./nursery_forms { EditNurseryDialog }

view NurseryScreen(id: Text) at "/nurseries/{id}" in Shell {
  live nursery = await Server.nurseries.one(id)
  var is_editing = false

  <title>{@nursery.details.name}</title>
  <header>
    <hgroup><h1>{@nursery.details.name}</h1><p>{@nursery.details.region}</p></hgroup>
    <button on.click={@is_editing = true}>"Edit"</button>
  </header>
  if @is_editing {
    <EditNurseryDialog nursery={@nursery} on.close={@is_editing = false}/>
  }
}
