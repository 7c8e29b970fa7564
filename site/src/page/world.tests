import test_tabs { css, open_blank_tab, wait }

with test_tabs

// What a browser may do to a tab. After `linger`, a lost GPU has had time to come back.
type Mishap = hide | show | lose_gpu | linger

test "the town goes on, in whatever order the tab is hidden and shown and the GPU is lost" {
  set_time_limit(10m)
  tab = open_blank_tab()
  tab.add_gpu()
  tab.resize(400, 400)
  tab.set_frame_rate(2)
  tab.set_gpu_drawing(false)
  tab.visit("/")
  wait(1s)
  for first in Mishap.all {
    for second in Mishap.all {
      for third in Mishap.all {
        for mishap in [first, second, third] {
          match mishap {
            :hide => tab.hide()
            :show => tab.show()
            :lose_gpu => tab.lose_gpu(missing_for: 1s)
            :linger => wait(3s)
          }
        }

        tab.show()
        before = tab.texts(css(".clock h2"))
        wait(4s)
        expect tab.texts(css(".clock h2")) != before
      }
    }
  }
}
