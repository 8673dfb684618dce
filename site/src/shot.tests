test "the freezing shutter and every faster one freeze the subject, and no slower one does" (
  shot: Shot,
) {
  slowest = shot.freezing_shutter()
  for shutter in 0..=Setting.shutter.last_mark {
    motion = Shot { ..shot, settings: Exposure { ..shot.settings, shutter } }.motion()
    expect (motion is :frozen) == (slowest is some(mark) and shutter <= mark)
  }
}
