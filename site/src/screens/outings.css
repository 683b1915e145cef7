.note { font-size: 0.85em }
