import widgets/dialog
import widgets/tooltips
import ./panels/board { Board }
import ./panels/crier { Crier }
import ./panels/journal { Journal }
import ./panels/masthead { Masthead }
import ./panels/past { Past }
import ./panels/present { Present }
import ./panels/timeline { Timeline }
import ./panels/toolshed { Toolshed }

view Page() {
  <main class="light">
    <Masthead/>
    <div class="pair">
      <Past/>
      <Present/>
      <Timeline/>
      <div class="workbench"><Toolshed/><Journal/></div>
      <Board/>
    </div>
    <Crier/>
    <dialog.ConfirmDialog/>
    <tooltips.Tooltips/>
  </main>
}
