import widgets/dialog
import widgets/tooltips
import ./panels/almanac { Almanac }
import ./panels/board { Board }
import ./panels/crier { Crier }
import ./panels/journal { Journal }
import ./panels/masthead { Masthead }
import ./panels/past { Past }
import ./panels/present { Present }
import ./panels/signpost { Signpost }
import ./panels/timeline { Timeline }
import ./panels/toolshed { Toolshed }
import ./rules/week { Week }
import ./state/dialogs
import ./state/game
import ./state/keys
import ./words/strikes { strike_question }

// No handler forgets deeds without asking first.
claim before Week.relive_day(_) { dialog.confirm returned true }
claim before game.start_over() { dialog.confirm returned true }
claim before game.go_to(_) { dialog.confirm returned true }

// A deed is struck only after a yes to the question that names that very deed.
claim before Week.strike(_, _, deed) {
  any dialog.confirm(question) returned true { question == strike_question(deed) }
}

// Nor can one go round those by making a new week, or by writing the save itself.
claim never uses Week.new except [game.start_over, game.go_to, game.week_if_none_is_saved]
claim never uses Storage.set except [game.change_week]

// The ledger waits for every question, since none can be asked behind its back.
claim never uses dialog.confirm except [dialogs.ask]

view Page() {
  <main class="light" on.keydown={keys.press(event)}>
    <Masthead/>
    <div class="pair">
      <Past/>
      <Present/>
      <Timeline/>
      <div class="workbench"><Toolshed/><Journal/></div>
      <Board/>
    </div>
    if dialogs.is_almanac_open { <Almanac on.close={dialogs.set_almanac_open(false)}/> }
    if dialogs.is_signpost_open { <Signpost/> }
    <Crier/>
    <dialog.ConfirmDialog/>
    <tooltips.Tooltips/>
  </main>
}
