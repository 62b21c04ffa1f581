.brush-room { stroke-linecap: round; opacity: 0.28; }
