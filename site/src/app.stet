// The page's frame, and the choice of which case it shows.
import router
import widgets/dialog
import ./rules/cases
import ./workbench { Workbench }

live case = cases.named(router.query("case") else "") else cases.first_case

view Page() {
  <header class="masthead">
    <h1>"The Million Dollar Pencil"</h1>
  </header>
  <main><Workbench key={@case.name()} case={@case}/></main>
  <dialog.ConfirmDialog/>
}
