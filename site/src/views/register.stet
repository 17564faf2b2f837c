// The ledger as a table, with a row for each square.
import fields
import extra/data_table { column }
import ../game
import ../rules/drum { SquareId }
import ../screens
import ../story/words

data Entry { id: SquareId, name: Text, zone: Text, place: Text, thickness: Int, lives: Int }
Entry is fields.Fields

fn entry_for(id: SquareId) -> Entry {
  square = game.ledger.squares[id]
  Entry {
    id,
    name: drum.name_of(id),
    zone: drum.zone_of(id).label,
    place: words.whereabouts(game.ledger, id),
    thickness: square.thickness,
    lives: square.lives().size,
  }
}

pub view Register() {
  live entries = drum.all_squares.map(id => entry_for(id))
  live columns = [
    column("name", "Square"),
    column("zone", "Part of the drum", filter: true),
    column("place", "Where it is", filter: true),
    column("thickness", "Thickness", searchable: false),
    column("lives", "Lives"),
  ]
  live table = data_table.table(@entries, entry => entry.name, @columns)

  <section class="paper stack">
    <h2>"Where every square is in {game.ledger.year}"</h2>
    <data_table.Toolbar table={@table}/>
    <data_table.Table table={@table} label="Squares">
      view cell(entry, field) {
        match field {
          "name" => <button class="link" on.click={screens.follow(:square(entry.id))}>
            {entry.name}
          </button>
          "thickness" => "{words.millimetres(entry.thickness)} mm"
          else => "{@table.cell_text(entry, field)}"
        }
      }
    </data_table.Table>
    <data_table.Footer table={@table}/>
  </section>
}
