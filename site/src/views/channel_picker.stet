import ../entry { entry_in }
import ../rules/description { Description }
import ../rules/judgment
import ../session

// It's drawn only if there's a choice to make.
pub view ChannelPicker(entry: entry_in) {
  live is_file = entry.box == :file
  live flagged_count = entry.channels.count(channel => not channel.flags().is_empty())

  if entry.channels.size <= 1 { return }
  <label class={if @is_file { "channel-picker" } else { "reference-picker" }}>
    "{if @is_file { "This file" } else { "The reference" }} has {entry.channels.size} channels or epochs"
    <select
      aria-label={if @is_file { "Channel" } else { "Reference's channel" }}
      value={entry.index}
      on.change={session.choose_channel(entry.box, value)}
    >
      for i, channel in entry.channels key i {
        <option value={i}>"{i + 1}. {title(channel)}"</option>
      }
    </select>
  </label>

  // The verdict lists the flags of all the reference's channels, but of only one of the file's.
  if @is_file and @flagged_count > 0 {
    <p class="danger">"Poles or zeros are flagged in {@flagged_count} of them."</p>
  }
}

fn title(channel: Description) -> Text {
  name: Text = if channel.name.is_empty() { "Unnamed" } else { channel.name }
  if not channel.flags().is_empty() { return "{name} (flagged)" }
  if judgment.needs_a_look(channel) { "{name} (needs a look)" } else { name }
}
