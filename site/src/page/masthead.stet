// The title, and how the move is going.
import /site/src/rules/units { head_count }
import /site/src/sim/census { Census }
import /site/src/viewer/report
import ./state

live census = Census.of(state.current.world)

pub view Masthead() {
  <header class="masthead">
    <hgroup>
      <h1>"Follow Me Next Door"</h1>
      <p>{report.headline(state.current.world, @census)}</p>
    </hgroup>
    <dl class="census">
      <Count class="waiting" label="No roof" ants={@census.waiting}/>
      <Count class="running" label="Out alone" ants={@census.running}/>
      <Count class="teaching" label="In lessons" ants={@census.in_lessons}/>
      <Count class="carrying" label="In carries" ants={@census.in_carries}/>
      <Count class="sheltered" label="Sheltered" ants={@census.sheltered}/>
    </dl>
  </header>
}

// The bar under a count shows its share of the colony.
view Count(label: Str, ants: Int, ...div) {
  <div style.background-size="{ants * 100 / head_count}% 3px, 100% 3px" ...>
    <dt>{label}</dt>
    <dd>{ants.with_commas()}</dd>
  </div>
}
