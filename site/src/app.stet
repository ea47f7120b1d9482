// The page.
import widgets/toasts
import ./page/ant_card { AntCard }
import ./page/controls { Controls }
import ./page/keys
import ./page/masthead { Masthead }
import ./page/notebook { Notebook }
import ./page/stage { Stage }
import ./page/state
import ./rules/colony { Colony }
import ./sim/body { Body }
import ./sim/brushing
import ./sim/footing { Footing }
import ./sim/guiding
import ./sim/meeting
import ./sim/moves
import ./sim/noticing
import ./sim/route
import ./sim/switching
import ./sim/terrain { Terrain }
import ./sim/world { World }
import ./viewer/meddling
import ./viewer/session { Session }

// Whatever the viewer does, an ant's landmarks come only from these functions, each of which claims
// that she was looking at them.
claim never uses Colony.notice except [noticing.look_around]
claim never uses Colony.look_again except [route.pass_landmark, route.search]

// In the same way, these have claims that they tell the rules what's really so.
claim never uses Colony.keep_pace except [guiding.lead]
claim never uses Colony.finish_lesson except [guiding.finish_lesson]
claim never uses guiding.finish_lesson except [guiding.lead]
claim never uses Colony.recruit except [guiding.fetch]
claim never uses Colony.switch_pair except [switching.switch_pair]
claim never uses Colony.meet except [meeting.introduce]

// Only a step brings an ant nearer to a pebble, and her steps are counted afresh when it's moved.
claim never uses Footing.note_step except [Body.walk]
claim never uses Terrain.move_pebble except [World.move_pebble]
claim never uses Terrain.put_pebbles_back except [World.put_pebbles_back]

// Time that was skipped would go another way when it's played again.
claim never uses World.skip_ahead
claim never uses World.step except [Session.step]

// The viewer meddles only through these, each of which tells the history if anything has changed.
claim never uses brushing.sweep except [meddling.pull]
claim never uses World.move_pebble except [meddling.pull]
claim never uses World.put_pebbles_back except [meddling.put_pebbles_back]
claim never uses brushing.separate except [meddling.separate_followed]
claim never uses switching.switch_pair except [meddling.switch_followed]
claim never uses moves.gust except [meddling.gust, moves.review]
claim never uses World.lift_roof except [meddling.tap, moves.gust]
claim never uses World.replace_roof except [meddling.tap, moves.gust]

view Page() {
  var shows_notebook = false

  <main
    class="dark"
    class.shows-notebook={@shows_notebook}
    on.keydown={keys.press(event)}
    on.keyup={state.release_key(event)}
    on.pointerdown={state.press_off_sand(event)}
    on.pointerup={state.lift_off_sand()}
  >
    <Masthead/>
    <Stage><AntCard/></Stage>
    <Controls on.notebook={@shows_notebook = true}/>
    if @shows_notebook { <Notebook on.close={@shows_notebook = false}/> }
    <toasts.ToastList/>
  </main>
}
