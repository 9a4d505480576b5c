// The page's frame, and the choice of which case it shows.
import router
import widgets/dialog
import ./archive
import ./rules/cases
import ./workbench { Workbench }

// This is read once, so that play in another tab doesn't switch this one's case.
var usual_case = archive.latest_case()
live case = cases.named(router.query("case") else "") else @usual_case

view Page() {
  <header class="masthead">
    <h1>"The Million Dollar Pencil"</h1>
  </header>
  <main><Workbench key={@case.name()} case={@case}/></main>
  <dialog.ConfirmDialog/>
}
