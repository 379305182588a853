// `plan`, and reading a study.
import server/scenarios { CommandResult, run_command, write_file }
import ./studies { oven }
import ./tool { refused, with_tool }

test "plan shows each mask's effects" with scenarios {
  expected = """
    8 trials keep 4 settings and 1 suspected pair apart.

    Mask  XOR of     Settings
    001              Heat
    010              Time
    100              Fan
    111              Rack

    Mask  XOR of     Suspected pairs
    011   001 ^ 010  Heat × Time
          100 ^ 111    or Fan × Rack

    Mask  XOR of     Other pairs
    101   001 ^ 100  Heat × Fan
          010 ^ 111    or Time × Rack
    110   001 ^ 111  Heat × Rack
          010 ^ 100    or Time × Fan

    The trials can't tell apart the effects that are joined by "or", as they share a mask.
    Interactions of three or more settings aren't listed.

    """
  with_tool(() => {
    expect run_command("plan oven") == CommandResult { stdout: expected }
  })
}

test "a study can be typed on a Japanese keyboard, and a repeated pair counts once" with scenarios {
  study = """
    # 焼成
    trials\u{3000}８
    setting\u{3000}温度｜低｜高
    setting 時間
    setting 送風
    setting 棚
    pair 温度 × 時間
    pair 時間＊温度

    """
  expected = """
    8 trials keep 4 settings and 1 suspected pair apart.

    Mask  XOR of     Settings
    001              温度
    010              時間
    100              送風
    111              棚

    Mask  XOR of     Suspected pairs
    011   001 ^ 010  温度 × 時間
          100 ^ 111    or 送風 × 棚

    Mask  XOR of     Other pairs
    101   001 ^ 100  温度 × 送風
          010 ^ 111    or 時間 × 棚
    110   001 ^ 111  温度 × 棚
          010 ^ 100    or 時間 × 送風

    The trials can't tell apart the effects that are joined by "or", as they share a mask.
    Interactions of three or more settings aren't listed.

    """
  with_tool(() => {
    write_file("study", study.replace("\n", "\r\n"))
    expect run_command("plan study") == CommandResult { stdout: expected }
  })
}

test "an impossible study exits with 1" with scenarios {
  with_tool(() => {
    write_file("oven", "{oven}\npair Fan * Rack")
    expect run_command("plan oven") == refused(
      1,
      "8 trials can't keep 4 settings and 2 suspected pairs apart. Add trials or drop some",
    )
  })
}

test "a study that can't be read exits with 2" with scenarios {
  with_tool(() => {
    expect run_command("plan x") == refused(2, "x: no such file or folder")
    write_file("x", "{oven}\npair Fan * Door")
    expect run_command("plan x") == refused(2, `x: line 7: no setting is named "Door"`)
    write_file("x", [u8(0x89), 0xb7])
    expect run_command("plan x") == refused(2, "x: it has to be saved as UTF-8")
    expect run_command("plan oven --effort 0").exit_code == 2
  })
}
