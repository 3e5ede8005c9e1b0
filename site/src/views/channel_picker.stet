import ../rules/description { Description }
import ../session

pub view ChannelPicker() {
  live flagged_count = session.channels.count(channel => not channel.flags().is_empty())

  <label class="channel-picker">
    "This file has {session.channels.size} channels or epochs"
    <select
      aria-label="Channel"
      value={session.channel_index}
      on.change={session.choose_channel(value)}
    >
      for i, channel in session.channels key i {
        <option value={i}>"{i + 1}. {title(channel)}"</option>
      }
    </select>
  </label>
  if @flagged_count > 0 {
    <p class="danger">"Poles or zeros are flagged in {@flagged_count} of them."</p>
  }
}

fn title(channel: Description) -> Text {
  name: Text = if channel.name.is_empty() { "Unnamed" } else { channel.name }
  if channel.flags().is_empty() { name } else { "{name} (flagged)" }
}
