// How each kind of apple behaves in the press. `juice` is the drops in one ring of fresh pulp. The
// other columns are percentages of an ordinary Pippin: how freely its juice runs, how quickly it
// packs under a load, how quickly it loosens in a pause, and how hard it pushes on its cloth.
pub table Apple | juice: Size | runs: Size | packs: Size | loosens: Size | swells: Size {
  pippin        | 5000        | 100        | 100         | 100           | 100
  russet        | 4600        | 65         | 42          | 90            | 88
  bramley       | 6200        | 100        | 90          | 110           | 125
  mcintosh      | 5200        | 135        | 270         | 240           | 100
  windfall      | 5600        | 150        | 130         | 50            | 100
  crab          | 3800        | 45         | 24          | 120           | 72
}
