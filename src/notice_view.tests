import io
import system { FsError }
import ./samples { troubled }
import ./screen { open }

test "every reason for a failed save is whole, as the window is resized" (name: Text) {
  var shown = open(troubled())
  for reason in FsError.all {
    shown.state.report_not_saved(io.Error { path: "{name}/".repeat(120), reason })
    for columns in [120, 10, 80] {
      shown.resize(columns, 24)
      if columns >= 80 {
        expect shown.text.contains("Not saved: \"…") and shown.text.contains("/\": {reason}")
      }
    }
  }
}
