{
  "sheet": {"width": 600, "height": 400},
  "parts": [
    {"code": "SPOOL", "name": "Spool", "shapes": [
      {"anchor": {"x": 150, "y": 200}, "outline": [
        {"x": 100, "y": 130}, {"x": 200, "y": 130}, {"x": 200, "y": 270}, {"x": 100, "y": 270}
      ]}
    ]},
    {"code": "DRAG-SPRING", "name": "Drag spring", "shapes": [
      {"anchor": {"x": 260, "y": 200}, "outline": [
        {"x": 235, "y": 188}, {"x": 285, "y": 188}, {"x": 285, "y": 212}, {"x": 235, "y": 212}
      ]}
    ]},
    {"code": "SCREW-M2", "name": "M2 screw", "shapes": [
      {"anchor": {"x": 380, "y": 170}, "outline": [
        {"x": 365, "y": 166}, {"x": 395, "y": 166}, {"x": 395, "y": 174}, {"x": 365, "y": 174}
      ]},
      {"anchor": {"x": 380, "y": 230}, "outline": [
        {"x": 365, "y": 226}, {"x": 395, "y": 226}, {"x": 395, "y": 234}, {"x": 365, "y": 234}
      ]}
    ]}
  ],
  "assembly": [
    {"part": "SPOOL", "quantity": 1},
    {"part": "DRAG-SPRING", "quantity": 1},
    {"part": "SCREW-M2", "quantity": 2},
    {"part": "SCREW-M2", "quantity": 4}
  ]
}
