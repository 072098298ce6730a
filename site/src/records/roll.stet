// The sixty children in a table that can be sorted and searched.
import fields
import extra/data_table
import ../money { money }
import ../rules/marbles { Seat }
import ../rules/school { School, all_seats }
import ../state
import ../yard/figure { Portrait }
import ./child_card { doing }

data Row {
  seat: Seat,
  name: Text,
  grade: Int,
  doing: Text,
  marbles: Int,
  aim: Int,
  purse: Int,
  refused_by: Int,
}

Row is fields.Fields

fn rows_of(school: School) -> List<Row> {
  pouches = school.marbles.pouches()
  all_seats().map(seat => {
    (child, marbles) = (school.children[seat], pouches[seat].total())
    Row {
      seat,
      name: child.name(),
      grade: child.grade,
      doing: doing(child.pastime(marbles)),
      marbles,
      aim: child.aim(),
      purse: child.purse,
      refused_by: school.refused_by(seat).size,
    }
  })
}

pub view Roll(on.pick: Seat) {
  var query = data_table.Query { page_size: 10 }

  live columns = [
    data_table.column("name", "Name"),
    data_table.column("doing", "At recess"),
    data_table.column("grade", "Grade", numeric: true),
    data_table.column("marbles", "Marbles", numeric: true),
    data_table.column("aim", "Aim", numeric: true),
    data_table.column("purse", "Purse", numeric: true),
    data_table.column("refused_by", "Refused by", numeric: true),
  ]
  live rows = rows_of(state.game.school)
  live table = data_table.table(
    @rows,
    row => row.name,
    @columns,
    @query,
    default_sort: "-marbles",
    on.query: @query = value,
  )

  <div class="roll">
    <data_table.Search table={@table} label="Find a child"/>
    <data_table.Table table={@table} label="The children" cards={false}>
      view cell(row, field) {
        match field {
          "name" => <button class="link who" on.click={on.pick(row.seat)}>
            <Portrait look={state.game.school.children[row.seat].nature.look}/>
            {row.name}
          </button>
          "purse" => "{money(row.purse)}"
          else => "{@table.cell_text(row, field)}"
        }
      }
    </data_table.Table>
    <data_table.Footer table={@table}/>
  </div>
}
