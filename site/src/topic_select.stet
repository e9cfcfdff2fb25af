import ../../share/topics { Topic }

// Narrows a list or the chart to one topic.
pub view TopicSelect(edit topic: Topic?) {
  <select aria-label="Topic" value={edit @topic}>
    <option value="">"All topics"</option>
    for choice in Topic.all { <option value={choice.name}>{choice.label}</option> }
  </select>
}
