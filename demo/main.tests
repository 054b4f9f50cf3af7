import system { FakeLog, FakeStdout }

test "prices suffer from delivery, and stock from production" {
  var stdout = FakeStdout.new()
  code = with Console = edit stdout, Log = FakeLog.new() { main() }
  expect code == 0
  expect stdout.out.utf8_lossy().trim_end() == """
    prices
      unknown for 3s, over the limit for 94s
      average age 5.615096s, peak 124s
      500ms from production, 5.115096s from delivery
      most to blame: prices
      prices: oldest for 3597s, 347 of 3476 updates wasted
    stock
      unknown for 50ms, over the limit for 1802.95s
      average age 30.049584s, peak 60.05s
      30.000416s from production, 49.168ms from delivery
      most to blame: stock
      stock: oldest for 3599.95s, 0 of 60 updates wasted
    prices + stock
      unknown for 3s, over the limit for 1836.85s
      average age 31.29829s, peak 124s
      30.02377s from production, 1.27452s from delivery
      most to blame: stock
      prices: oldest for 346.15s, 347 of 3476 updates wasted
      stock: oldest for 3308.85s, 0 of 60 updates wasted
    """
}
