// The body of an update: the calls that changed a world since its last piece, which a load makes
// again. Each starts with a byte for its form.
//
//   placement  a stamp, a cell and a block
//   fill       a stamp, a region and a block
//   drawing    a stamp and a picture, for each chunk that was touched
//   terrain    a picture, for each chunk
//   undo       a selection
//   reversal   an id
//
// A time or a cell is written as a change from the one before. A picture is a region inside one
// chunk, a mask, a palette and codes. The palette is its own, since a chunk's grows with its
// history.

import leb128
import ./mask { Cuboid, Mask, cell_count }
import ./omission { Selection, Stamp, UndoId }
import ./packed_codes { Packer }
import ./packed_mask
import ./palette { Block, Grid, Palette, air }
import ./piece { PieceId }
import ./planes { Planes }
import ./reader { Reader }
import ./space { Cell, ChunkKey, Region }
import ./trail { Player }

type Form = placement | fill | drawing | terrain | undo | reversal

// A world's next update, which is written as things happen.
pub type Update {
  pub readonly parent: PieceId,
  bytes: List<u8> = piece.blank(),
  time: Int = 0,
  cell: Cell = space.origin_cell,

  // Scratch space for packing.
  packer: Packer = Packer.new(),
  codes: Planes = Planes.all(0),
}

pub fn Update.after(parent: PieceId) -> Update { Update { parent } }

// Returns the piece, and becomes the update that follows it.
pub fn Update.finish(edit self) -> List<u8> {
  var bytes = @bytes.take()
  self = Update.after(piece.seal(edit bytes, :update, @parent))
  bytes
}

pub fn Update.add_placement(edit self, stamp: Stamp, cell: Cell, block: Block) {
  @put_form(:placement)
  @put_stamp(stamp)
  space.put_cell(edit @bytes, cell, replace(edit @cell, cell))
  leb128.put(edit @bytes, block)
}

pub fn Update.add_fill(edit self, stamp: Stamp, region: Region, block: Block) {
  @put_form(:fill)
  @put_stamp(stamp)
  @put_region(region)
  leb128.put(edit @bytes, block)
}

pub fn Update.add_drawing(
  edit self,
  stamp: Stamp,
  key: ChunkKey,
  bounds: Cuboid,
  cells: Mask,
  grid: Grid,
) {
  @put_form(:drawing)
  @put_stamp(stamp)
  @put_picture(key, bounds, cells, grid)
}

pub fn Update.add_terrain(edit self, key: ChunkKey, bounds: Cuboid, grid: Grid) {
  @put_form(:terrain)
  @put_picture(key, bounds, bounds.mask(), grid)
}

pub fn Update.add_undo(edit self, selection: Selection) {
  @put_form(:undo)
  omission.put_selection(edit @bytes, selection)
}

pub fn Update.add_reversal(edit self, id: UndoId) {
  @put_form(:reversal)
  leb128.put_zigzag(edit @bytes, Int(id))
}

inline fn Update.put_form(edit self, form: Form) { @bytes.push(u8(Int(form))) }

// The difference wraps, and wraps back when it's read, so that any time can follow any other.
inline fn Update.put_stamp(edit self, stamp: Stamp) {
  leb128.put(edit @bytes, stamp.player)
  leb128.put_zigzag(edit @bytes, stamp.time -% replace(edit @time, stamp.time))
}

fn Update.put_region(edit self, region: Region) {
  space.put_region(edit @bytes, region, replace(edit @cell, region.low))
}

simd fn Update.put_picture(edit self, key: ChunkKey, bounds: Cuboid, cells: Mask, grid: Grid) {
  (low, high) = bounds.corners()
  @put_region(Region.new(key.cell(low), key.cell(high)))
  packed_mask.put(edit @bytes, cells)

  var kinds = Palette.new(grid[cells.first() else panic("a picture has a cell")])
  @codes.reuse(0)
  kinds.encode(grid, cells, edit @codes)
  kinds.put_saved(edit @bytes)
  @packer.survey(cells, @codes)
  @packer.put_small(edit @bytes, cells, @codes)
}

// The blocks of a drawing or of terrain are in the Playback that gave it.
pub type Call =
  | placement(Stamp, Cell, Block)
  | fill(Stamp, Region, Block)
  | drawing(Stamp, Region)
  | terrain(Region)
  | undo(Selection)
  | reversal(UndoId)

// Reads the calls in the body of an update.
pub type Playback {
  reader: Reader,
  time: Int = 0,
  cell: Cell = space.origin_cell,

  // The last picture.
  cells: Mask = Mask {},
  grid: Grid = [air; cell_count],
}

pub fn Playback.new(body: [u8]) -> Playback { Playback { reader: Reader.new(body) } }
pub fn Playback.remaining(self) -> Size { @reader.remaining() }

pub inline fn Playback.next(edit self) -> Call {
  match Form.all[@reader.byte()] {
    :placement => :placement(@read_stamp(), @read_cell(), Block(@reader.varint()))
    :fill => :fill(@read_stamp(), @read_region(), Block(@reader.varint()))
    :drawing => :drawing(@read_stamp(), @read_picture())
    :terrain => :terrain(@read_picture())
    :undo => :undo(omission.read_selection(edit @reader))
    :reversal => :reversal(UndoId(@reader.signed()))
  }
}

// These two are for a cell of the last picture's region.
pub inline fn Playback.has(self, cell: Cell) -> Bool { @cells.has(space.locate(cell).1) }
pub inline fn Playback.block(self, cell: Cell) -> Block { @grid[space.locate(cell).1] }

inline fn Playback.read_stamp(edit self) -> Stamp {
  player = Player(@reader.varint())
  @time +%= @reader.signed()
  Stamp { player, time: @time }
}

inline fn Playback.read_cell(edit self) -> Cell {
  @cell = space.read_cell(edit @reader, @cell)
  @cell
}

fn Playback.read_region(edit self) -> Region {
  region = space.read_region(edit @reader, @cell)
  @cell = region.low
  region
}

simd fn Playback.read_picture(edit self) -> Region {
  region = @read_region()
  @cells = packed_mask.read_saved(edit @reader)
  kinds = palette.read_saved(edit @reader)
  palette.decode(kinds.blocks(), packed_codes.read_saved(edit @reader, @cells), @cells, edit @grid)
  region
}
