#tools { display: flex; flex-wrap: wrap; align-items: center; justify-content: space-between; align-content: center; gap: 4px 8px }
.endings { display: flex; gap: 6px }
.endings button { padding-inline: 8px; font-size: 0.875rem }
.edits { display: flex }
