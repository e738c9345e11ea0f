import ./helpers { assembled, recorded }
import ./recorder { Settings }

// The log's size, and the CRC that it ends with.
fn log_of(source: Str) -> (Int, u32) {
  settings = Settings { seed: 1, timer_period: 3000, branches_per_checkpoint: 3000 }
  log = recorded(assembled(source), settings, [30_000]).log
  (log.size, log.load_le32(log.size - 4))
}

// A log reads back the same whatever the cut-offs are, so only its bytes show that one has moved.
test "a seed gives the same log as earlier builds did" {
  read = "input r1, serial / "
  expect log_of("poll: {read} jump poll") == (175, 0x84ba_31ef)

  // The longest pass, and one that's too long.
  expect log_of("poll: {read.repeat(16)} jump poll") == (596, 0xe792_5149)
  expect log_of("poll: {read.repeat(17)} jump poll") == (113_364, 0xe2fd_2c04)

  // The pattern starts after seven reads, each with a longer delay than the last.
  late = """
    mov r5, 1 / first: {read} add r5, 1 / mov r2, r5
    delay: sub r2, 1 / bne r2, 0, delay / blt r5, 8, first
    poll: {read} jump poll
    """
  expect log_of(late) == (303, 0x868f_80a9)

  // There's no pattern, since the loop branches at random.
  erratic = """
    poll: {read} mul r5, 1103515245 / add r5, 12345 / blt r5, 0x80000000, poll
    jump on / on: jump poll
    """
  expect log_of(erratic) == (24_053, 0xb7aa_0f07)
}
