{
  "patch_length_km": 0.25,
  "background": {
    "shear_xz_mpa": 1, "shear_xz_mpa_per_km": 5.8, "shear_yz_mpa": 0,
    "normal_mpa": 2, "normal_mpa_per_km": 10
  },
  "faults": [
    { "name": "Main", "trace_km": [[0, 0], [0, -4], [0, -12], [0, -20]], "friction": 0.6 },
    { "name": "Splay", "trace_km": [[3, 0], [0, -4]], "friction": 0.6, "normal_mpa_per_km": 8 }
  ],
  "imposed": { "fault": "Main", "segment": 2, "slip_m": 1.5 },
  "map": { "x_km": [-15, 15] },
  "surface": {
    "x_km": [-30, 30],
    "stations": [
      { "name": "West", "x_km": -8 },
      { "name": "Wedge", "x_km": 1.5 },
      { "name": "East", "x_km": 8 }
    ]
  }
}
