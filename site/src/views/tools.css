#tools { display: flex; flex-wrap: wrap; align-items: center; justify-content: space-between; gap: 8px }
.endings { display: flex; gap: 6px }
.edits { display: flex }
