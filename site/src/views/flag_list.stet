import ../wording/findings { FlagNote }

// A network's file can repeat one bad filter for every channel.
const most_listed = 12

// What becomes of the flags after the first `most_listed`. A button says where its flags are.
pub type Overflow = listed | counted | behind_button(place: Text)

pub view FlagList(flags: [FlagNote], overflow: Overflow) {
  var is_showing_all = false
  live count = if overflow == :listed or @is_showing_all {
    flags.size
  } else {
    min(flags.size, most_listed)
  }

  live left_out = flags.size - @count

  if flags.is_empty() { return }
  <ul class="flags">
    for i, flag in flags[..@count] key i {
      <li><span class="badge danger">{flag.title}</span>" {flag.detail}"</li>
    }
    if @left_out > 0 {
      <li>
        if overflow is :behind_button(place) {
          <button class="small" on.click={@is_showing_all = true}>
            "Show {@left_out} more {place}"
          </button>
        } else {
          "And {@left_out} more."
        }
      </li>
    }
  </ul>
}
