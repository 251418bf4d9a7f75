// The review of a day, as a dialog over the boatyard or the results.
import fields
import extra/data_table { column }
import widgets/dialog
import ./game
import ./keys
import ./practice { SailAgain }
import ./review { Review, Row }
import ./timetable { Day }
import ./way

data Line { id: Int, size: Int, due: Text, fate: Text, way: Text }
Line is fields.Fields

pub view Debrief(day: Day, on.close) {
  live reviewed = game.review_of(day)
  live lines = @reviewed.rows.map(line)
  live columns = [
    column("size", "Party", sortable: false, numeric: true),
    column("due", "Due", sortable: false, numeric: true),
    column("fate", "What happened", sortable: false),
    column("way", "A way through", sortable: false),
  ]
  live table = data_table.table(@lines, row => "{row.id}", @columns)

  <dialog.Dialog
    class="review"
    aria-label="Review of {day.title}"
    on.close={on.close()}
    on.keydown={keys.press_in_dialog(event)}
  >
    <header>
      <h2>"{day.title} in review"</h2>
      <p class="verdict">
        match @reviewed.wrong_turn {
          some(choice) => {
            "Once " <Sum text={choice.equation()}/> " had sailed, somebody had to wait."
          }
          none => "Your splits were sound."
        }
      </p>
    </header>
    <data_table.Table table={@table} class="parties" label="{day.title}'s parties" cards={false}>
      view cell(row, field) {
        if field == "way" { <Sum text={row.way}/> } else { {@table.cell_text(row, field)} }
        if field == "fate" {
          <Details row={@reviewed.rows[row.id]}/>
          if @reviewed.wrong_turn?.party.id == row.id { " " <b class="wrong-turn">"Wrong turn"</b> }
        }
      }
    </data_table.Table>
    <footer>
      <SailAgain day={day}/>
      <button class="primary" autofocus on.click={on.close()}>"Close"</button>
    </footer>
  </dialog.Dialog>
}

// What follows the first words of a party's fate.
view Details(row: Row) {
  match row.fate {
    :sailed(small) => { " " <Sum text={way.sum(row.party, small)}/> }
    :had_pair => { " " <small>"Had a pair"</small> }
    :lost_pair(choice) => {
      " " <small><Sum text={choice.equation()}/> " took its last pair"</small>
    }
    :unserved => {}
  }
}

view Sum(text: Str) {
  <span class="sum">{text}</span>
}

fn line(row: Row) -> Line {
  fate = match row.fate {
    :sailed(_) => "Sailed in"
    :had_pair | :lost_pair(_) => "Gave up"
    :unserved => "Left when the stars ran out"
  }

  Line {
    id: row.party.id,
    size: row.party.size,
    due: "{row.party.due_at / 1000} s",
    fate,
    way: way.sum(row.party, row.way),
  }
}
