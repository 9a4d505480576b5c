// How the player's theory arrived at one price in the notebook, and where it went wrong.
import fields
import icons { Icon }
import extra/data_table
import ./rules/fault { differs, find_fault }
import ./rules/formula { Prices }
import ./rules/market { Pin }
import ./rules/money { briefly, dollars }
import ./rules/observation { Observation, Round }
import ./rules/prediction { Row }
import ./rules/shop { Shop }
import ./rules/theory { Theory }
import ./rules/working { Stage, work_out }
import ./storefront { ShopName }
import ./titled_dialog { TitledDialog }

// Names one price in the notebook.
pub fn price_name(shop: Shop, pin: Pin?) -> Text {
  held = pin else return "{shop.title}, with nobody pinned"
  "{shop.title}, with {held.shop.title} pinned at {briefly(held.price)}"
}

// Another tab may rub out a guess while this is open, or wipe the row.
pub view WorkingDialog(
  guesses: Theory,
  opening: Prices,
  row: Row?,
  real: Observation,
  shop: Shop,
  on.close,
) {
  <TitledDialog class="working" title="The working" on.close={on.close()}>
    if row is some(found) and found.predicted.at(shop) is some(predicted) {
      <p>
        <b>"{price_name(shop, found.pin)}. "</b>
        "Your theory predicts {dollars(predicted)}, "
        if found.mark(shop) == :fit {
          "which fits."
        } else {
          "but the real price is {dollars(found.real.at(shop))}."
        }
      </p>
      stages = work_out(guesses, opening, found.pin, shop)
      <p class="fault" role="status">{find_fault(stages, real).in_words()}</p>
      <Lines guesses={guesses} pin={found.pin} stages={stages} real={real}/>
    } else {
      <p>"Your theory no longer predicts this price."</p>
    }
  </TitledDialog>
}

data Line { round: Round, shop: Shop }
Line is fields.Fields

fn lines(stages: [Stage; 4]) -> List<Line> {
  var found = List<Line>()
  for round, stage in stages {
    for shop in stage.shops { found.push(Line { round, shop }) }
  }

  found
}

fn columns() -> List<data_table.Column> {
  [
    data_table.column("shop", "Step", sortable: false),
    data_table.column("predicted", "Predicted", sortable: false, numeric: true, has_data: false),
    data_table.column("real", "Real", sortable: false, numeric: true, has_data: false),
  ]
}

view Lines(guesses: Theory, pin: Pin?, stages: [Stage; 4], real: Observation) {
  // A working has at most 1 + 2 + 4 + 8 lines, so the table's first page has them all.
  live table = data_table.table(lines(stages), line => "{line.round} {line.shop.name}", columns())

  <data_table.Table table={@table} label="Steps" cards={false} class="steps">
    view cell(line, field) {
      (round, shop) = (line.round, line.shop)
      match field {
        "predicted" => {
          price = stages[round].forecast.at(shop) else panic("a known price's working has no gaps")
          <b class="price">{dollars(price)}</b>
        }
        "real" => if real.at(round, shop) is some(price) {
          <b class="price">{dollars(price)}</b>
        } else {
          <span class="muted">"hidden"</span>
        }
        else => {
          <div class="step">
            <b>
              if round == 0 { "Opening" } else { "Round {round}" }
            </b>
            <ShopName shop={shop}/>
            if differs(stages, real, round, shop) {
              <span class="differs"><Icon name={icons.x}/>"differs"</span>
            }

            if pin?.shop == shop {
              <small>"pinned"</small>
            } else if round > 0 and guesses.formula(shop) is some(formula) {
              <small>{formula.in_words()}</small>
            }
          </div>
        }
      }
    }
  </data_table.Table>
}
