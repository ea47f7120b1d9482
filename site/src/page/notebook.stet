// A dialog that explains the picture, and lists the latest moves so that they can be compared.
import extra/data_table { Table }
import widgets/dialog
import widgets/shortcuts
import /site/src/viewer/report
import ./charts { Charts }
import ./keys
import ./state

pub view Notebook(on.close) {
  <dialog.Dialog class="notebook" aria-label="Notebook" on.close={on.close()}>
    <header>
      <h2>"Notebook"</h2>
      <button class="ghost small" on.click={on.close()}>"Close"</button>
    </header>
    <Legend/>
    <h3>"The latest moves"</h3>
    <Moves
      on.run_again={
        state.run_again(value)
        on.close()
      }
    />
    <p>
      "Any meddling reshuffles chance, so finishing times within about 20 s of each other may be luck."
    </p>
    <Charts/>
    <div class="row">
      <label>
        <input
          type="checkbox"
          role="switch"
          checked={state.current.world.is_windy}
          on.change={state.set_windy(checked)}
        />
        "Let the wind start each move"
      </label>
      <button on.click={state.put_pebbles_back()}>"Put the pebbles back"</button>
      <button
        on.click={
          state.start_over()
          on.close()
        }
      >
        "Start over on new sand"
      </button>
    </div>
    <h3>"Getting about"</h3>
    <p>
      "Drag the timeline to go back in the latest move, or Tab to it and use the arrow keys, Home and End. If you play or meddle back there, that begins a new try."
    </p>
    <p>
      "Scroll or pinch to zoom, or press +, - and 0. To pan, drag with Shift, the right button or two fingers, or use the arrow keys."
    </p>
    <p>
      "The keys also have a cursor, which does all that a pointer does. Hold a key to move it far, or press it briefly to aim."
    </p>
    <shortcuts.Sheet commands={keys.commands}/>
  </dialog.Dialog>
}

view Legend() {
  <ul>
    <li>
      <b>"A painted tail"</b> " marks an ant who has learned a way. Its color is her family's."
    </li>
    <li>
      <b>"A wash of color"</b>
      " joins a leader and her pupil, who stops to study pebbles. If they're parted, a ring shows the leader's patience running out."
    </li>
    <li>
      <b>"A curled, amber ant"</b>
      " is a passenger. She gets there much sooner, but learns nothing."
    </li>
    <li>
      <b>"The tree"</b>
      " has a trunk for each scout who found a route. Each bud is an ant, and grows from her teacher's. Tap one to find her."
    </li>
    <li>
      <b>"A ring round a pebble"</b>
      " shows that an ant is studying it, or that the ant you're following remembers it. A line joins it to where she stood."
    </li>
    <li>
      <b>"Black rings"</b>
      " on the line of the ant you're following mark her bud, her teacher's, and so on back to the scout's."
    </li>
    <li>
      <b>"Dashes"</b> " circle an ant who's lost, or the place where a pebble should have been."
    </li>
  </ul>
}

view Moves(on.run_again: Int) {
  live rows = report.rows_of(state.current.history.logbook)
  live columns = [
    data_table.column("name", "Move", sortable: false),
    data_table.column("time", "Time", sortable: false, numeric: true),
    data_table.column("taught", "Taught", sortable: false, numeric: true),
    data_table.column("carried", "Carried", sortable: false, numeric: true),
    data_table.column("quorum", "Carry after", sortable: false, numeric: true),
    data_table.column("patience", "Patience", sortable: false, numeric: true),
    data_table.column("meddled", "Meddled", sortable: false),
    data_table.actions_column("Run again", width: 110),
  ]
  live table = data_table.table(@rows, row => row.name, @columns)

  <Table
    table={@table}
    label="The latest moves"
    empty="No roof has been lifted yet."
    class="in-pane"
  >
    view cell(row, field) {
      match field {
        "actions" => <button class="small" on.click={on.run_again(row.index)}>"Run again"</button>
        else => "{@table.cell_text(row, field)}"
      }
    }
  </Table>
}
