{
  "title": "Garden shed",
  "equipment": {
    "panel": {"voc": 50, "vmp": 40, "voc_coefficient": -0.3, "vmp_coefficient": -0.4},
    "inverter": {"min_volts": 60, "max_volts": 200, "inputs": 2, "strings_per_input": 2},
    "cell_temperatures": {"coldest": -10, "hottest": 70}
  },
  "faces": [
    {
      "name": "Front", "panel_width": 1, "panel_height": 2, "junction_box": {"x": 1, "y": -0.5},
      "panels": [
        {"id": "F1", "x": 0.5, "y": 1, "shade": 0}, {"id": "F2", "x": 1.5, "y": 1, "shade": 40},
        {"id": "F3", "x": 0.5, "y": 3, "shade": 0}, {"id": "F4", "x": 1.5, "y": 3, "shade": 35},
        {"id": "F5", "x": 0.5, "y": 5, "shade": 0}, {"id": "F6", "x": 1.5, "y": 5, "shade": 40}
      ]
    },
    {
      "name": "Back", "panel_width": 1, "panel_height": 2, "junction_box": {"x": 1, "y": -0.5},
      "panels": [
        {"id": "B1", "x": 0.5, "y": 1, "shade": 10}, {"id": "B2", "x": 1.5, "y": 1, "shade": 12}
      ]
    }
  ]
}
