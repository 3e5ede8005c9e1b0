import ../rules/description { Description }
import ../rules/judgment
import ../session

pub view ChannelPicker() {
  live flagged_count = session.channels.count(channel => not channel.flags().is_empty())

  <label class="channel-picker">
    "This file has {session.channels.size} channels or epochs"
    <select
      aria-label="Channel"
      value={session.channel_index}
      on.change={session.choose_channel(value)}
    >
      for i, channel in session.channels key i {
        <option value={i}>"{i + 1}. {title(channel)}"</option>
      }
    </select>
  </label>
  if @flagged_count > 0 {
    <p class="danger">"Poles or zeros are flagged in {@flagged_count} of them."</p>
  }
}

pub view ReferenceChannelPicker() {
  <label class="reference-picker">
    "The reference has {session.reference_whole.channels.size} channels or epochs"
    <select
      aria-label="Reference's channel"
      value={session.reference_index}
      on.change={session.choose_reference_channel(value)}
    >
      for i, channel in session.reference_whole.channels key i {
        <option value={i}>"{i + 1}. {title(channel)}"</option>
      }
    </select>
  </label>
}

fn title(channel: Description) -> Text {
  name: Text = if channel.name.is_empty() { "Unnamed" } else { channel.name }
  if not channel.flags().is_empty() { return "{name} (flagged)" }
  if judgment.needs_a_look(channel) { "{name} (needs a look)" } else { name }
}
