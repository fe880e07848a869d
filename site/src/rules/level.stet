// How big and how hard a camp is. `reach` is the longest view that the trees may leave open.
pub table Level | title: Str | tents: Size | mischief: Size | reach: Int | shows_message: Bool {
  cub           | "Cub"      | 6           | 1              | 460        | true
  scout         | "Scout"    | 8           | 2              | 420        | false
  ranger        | "Ranger"   | 10          | 3              | 420        | false
}
