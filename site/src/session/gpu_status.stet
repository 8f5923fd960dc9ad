// A browser may take its GPU away, as after a long sleep, and then have none for a while.
import gpu

// It's none until the browser has answered, at first and after each loss.
pub var has_gpu: Bool? = none

// All that was on the GPU has to be made again when this changes.
internal var losses = 0

task find_gpu {
  loop {
    @has_gpu = await gpu.start()
    if @has_gpu == true {
      await gpu.lost()
      @has_gpu = none
      @losses += 1
    }

    await sleep(2s)
  }
}
