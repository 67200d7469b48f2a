.map { width: 100%; height: auto; border-radius: 10px; }
polyline { stroke: #4fb0e8; stroke-width: 22; stroke-linecap: round; }
