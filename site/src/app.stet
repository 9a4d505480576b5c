// The page's frame, and the choice of which case it shows.
import icons { Icon }
import router
import widgets/dialog
import widgets/toasts
import ./archive
import ./guide { Guide }
import ./rules/casefile
import ./rules/cases
import ./rules/dealer
import ./rules/market
import ./rules/puzzle
import ./rules/repair
import ./shelf { Shelf }
import ./workbench { Workbench }

// These cover every handler on the page, including any that's added later.
claim before casefile.Casefile.give_up(_, _) { dialog.confirm returned true }
claim before archive.wipe(_, _) { dialog.confirm returned true }
claim never uses Storage.set except [archive.change]
claim never uses casefile.start_over except [archive.wipe]

// No experiment runs with a fix put in. The dealer and the allowance change a formula only to see
// whether an arrow shows.
claim never uses market.Market.with_formula except [
  dealer.deal,
  repair.trial,
  puzzle.Puzzle.allowance,
]

// This is read once, so that play in another tab doesn't switch this one's case.
var usual_case = archive.latest_case()
live linked_name = router.query("case") else ""
live case = cases.named(@linked_name) else @usual_case

// A reload, Back or Forward has only the address to go by, so it has to name the case.
task correct_address {
  restart on @linked_name

  if not @linked_name.is_empty() and cases.named(@linked_name) is none {
    // In a tab that opens behind another, the notice stays until it's dismissed.
    duration = if Window.is_visible() { 5s } else { 0s }
    toasts.show("The case in that link doesn't exist.", kind: :warning, duration: duration)
  }

  (name, fragment) = (@case.name(), router.fragment())
  address: Href = if fragment.is_empty() { "?case={name}" } else { "?case={name}#{fragment}" }
  router.replace(router.with_current_query(address))
}

view Page() {
  var is_browsing = false
  var is_reading_guide = false

  <header class="masthead">
    <h1>"The Million Dollar Pencil"</h1>
    <button aria-haspopup="dialog" on.click={@is_browsing = true}>
      <Icon name={icons.layout_grid}/>
      "Case {@case.name()}"
    </button>
    <button aria-haspopup="dialog" on.click={@is_reading_guide = true}>
      <Icon name={icons.book_open}/>
      "How to play"
    </button>
  </header>
  <main>
    <Workbench key={@case.name()} case={@case}>
      view shelf(file) {
        if @is_browsing {
          <Shelf current={@case} current_file={file} on.close={@is_browsing = false}/>
        }
      }
    </Workbench>
  </main>
  if @is_reading_guide { <Guide on.close={@is_reading_guide = false}/> }
  <dialog.ConfirmDialog/>
  <toasts.ToastList/>
}
