// The list of all the cases, with the stars that each has earned.
import ./archive
import ./goals { StarIcon }
import ./rules/casefile { Casefile }
import ./rules/cases { Case, Grade }
import ./rules/dealer
import ./rules/score
import ./titled_dialog { TitledDialog }

pub view Shelf(current: Case, current_file: Casefile, on.close) {
  <TitledDialog class="shelf" title="Cases" on.close={on.close()}>
    for grade in Grade.all {
      <section>
        <h3>"{grade.lead} · {grade.title}"</h3>
        <p>{grade.brief}</p>
        <div class="cases">
          for case in grade.cases() key case.number {
            <CaseLink
              case={case}
              file={if case == current { current_file } else { archive.file_of(case) }}
              aria-current={if case == current { "page" }}
              on.click={on.close()}
            />
          }
        </div>
      </section>
    }
  </TitledDialog>
}

view CaseLink(case: Case, file: Casefile, ...a) {
  // Dealing takes a moment, so only a solved case is dealt.
  live stars = if file.outcome is :solved(_) {
    score.count_stars(dealer.deal(case), file)
  } else {
    0
  }
  live state = match file.outcome {
    :solved(_) => "{@stars} of 3 stars"
    :revealed => "given up"
    :open => if file.is_untouched() { "new" } else { "started" }
  }

  live replay_note = if file.is_replay { ", replay" } else { "" }

  <a href="?case={case.name()}" aria-label="{case.name()}, {@state}{@replay_note}" ...>
    <b>{case.number}</b>
    <small>
      if @stars > 0 {
        for i in 0..3 { <StarIcon is_lit={i < @stars}/> }
      } else if @state != "new" {
        {@state}
      }
    </small>
    if file.is_replay { <small>"replay"</small> }
  </a>
}
