input { width: 100%; margin-top: 10px; }
