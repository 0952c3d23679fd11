{
  "title": "14 Alder Lane",
  "equipment": {
    "panel": {"voc": 49.5, "vmp": 41.2, "voc_coefficient": -0.27, "vmp_coefficient": -0.35},
    "inverter": {"min_volts": 200, "max_volts": 600, "inputs": 4, "strings_per_input": 2},
    "cell_temperatures": {"coldest": -12, "hottest": 70}
  },
  "faces": [
    {
      "name": "South", "panel_width": 1.05, "panel_height": 1.75, "junction_box": {"x": 4.95, "y": 0.9},
      "panels": [
        {"id": "A1", "x": 0.55, "y": 0.9, "shade": 2},
        {"id": "A2", "x": 1.65, "y": 0.9, "shade": 2},
        {"id": "A3", "x": 2.75, "y": 0.9, "shade": 2},
        {"id": "A4", "x": 3.85, "y": 0.9, "shade": 2},
        {"id": "A5", "x": 6.05, "y": 0.9, "shade": 3},
        {"id": "A6", "x": 7.15, "y": 0.9, "shade": 4},
        {"id": "A7", "x": 8.25, "y": 0.9, "shade": 22},
        {"id": "A8", "x": 9.35, "y": 0.9, "shade": 30},
        {"id": "A9", "x": 0.55, "y": 2.7, "shade": 2},
        {"id": "A10", "x": 1.65, "y": 2.7, "shade": 2},
        {"id": "A11", "x": 2.75, "y": 2.7, "shade": 2},
        {"id": "A12", "x": 3.85, "y": 2.7, "shade": 2},
        {"id": "A13", "x": 4.95, "y": 2.7, "shade": 2},
        {"id": "A14", "x": 6.05, "y": 2.7, "shade": 3},
        {"id": "A15", "x": 7.15, "y": 2.7, "shade": 6},
        {"id": "A16", "x": 8.25, "y": 2.7, "shade": 28},
        {"id": "A17", "x": 9.35, "y": 2.7, "shade": 35},
        {"id": "A18", "x": 0.55, "y": 4.5, "shade": 3},
        {"id": "A19", "x": 1.65, "y": 4.5, "shade": 3},
        {"id": "A20", "x": 2.75, "y": 4.5, "shade": 2},
        {"id": "A21", "x": 3.85, "y": 4.5, "shade": 2},
        {"id": "A22", "x": 4.95, "y": 4.5, "shade": 3},
        {"id": "A23", "x": 6.05, "y": 4.5, "shade": 5},
        {"id": "A24", "x": 7.15, "y": 4.5, "shade": 24},
        {"id": "A25", "x": 8.25, "y": 4.5, "shade": 33},
        {"id": "A26", "x": 9.35, "y": 4.5, "shade": 38}
      ]
    },
    {
      "name": "West", "panel_width": 1.75, "panel_height": 1.05, "junction_box": {"x": -0.5, "y": 1.65},
      "panels": [
        {"id": "B1", "x": 0.9, "y": 0.55, "shade": 8},
        {"id": "B2", "x": 2.7, "y": 0.55, "shade": 8},
        {"id": "B3", "x": 4.5, "y": 0.55, "shade": 8},
        {"id": "B4", "x": 6.3, "y": 0.55, "shade": 9},
        {"id": "B5", "x": 0.9, "y": 1.65, "shade": 10},
        {"id": "B6", "x": 2.7, "y": 1.65, "shade": 9},
        {"id": "B7", "x": 4.5, "y": 1.65, "shade": 9},
        {"id": "B8", "x": 6.3, "y": 1.65, "shade": 10},
        {"id": "B9", "x": 0.9, "y": 2.75, "shade": 26},
        {"id": "B10", "x": 2.7, "y": 2.75, "shade": 24},
        {"id": "B11", "x": 4.5, "y": 2.75, "shade": 24},
        {"id": "B12", "x": 6.3, "y": 2.75, "shade": 27},
        {"id": "B13", "x": 2.7, "y": 3.85, "shade": 31},
        {"id": "B14", "x": 4.5, "y": 3.85, "shade": 30}
      ]
    }
  ]
}
