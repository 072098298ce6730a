// The limited editions that a shop can commission, and what each takes to become a Classic.
import ./kinds { Kind, edition_count }
import ./shop { Premises }

pub const edition_size = 24

// Which of its edition's marbles one is.
pub type Number = Int where 1 <= it <= edition_size

// They're commissioned in this order, by a shop that has at least these premises.
pub table Edition | kind: Kind | premises: Premises | weeks_needed: Int {
  moonstone       | :moonstone | :parlor            | 2
  firefly         | :firefly   | :parlor            | 3
  sea_glass       | :sea_glass | :parlor            | 4
  harlequin       | :harlequin | :emporium          | 5
  comet           | :comet     | :emporium          | 6
  phoenix         | :phoenix   | :emporium          | 7
}

expect Edition.all.size == edition_count
expect Edition.all.map(edition => edition.kind) == Kind.all.filter(kind => kind.is_edition())
expect Edition.all.all(edition => edition.kind.box_size == edition_size)
