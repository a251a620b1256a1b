{
  "shear_modulus_gpa": 30,
  "patch_length_km": 0.25,
  "background": { "shear_xz_mpa": 0, "shear_yz_mpa": 11, "normal_mpa": 20 },
  "faults": [
    { "name": "Main", "trace_km": [[-22, -2], [-8, 0], [6, 0], [14, 0]], "friction": 0.6 },
    { "name": "Stepover", "trace_km": [[12, 3], [22, 4], [32, 7]], "friction": 0.56 },
    { "name": "Splay", "trace_km": [[6, 0], [17, -6]], "friction": 0.55 },
    { "name": "Shadowed", "trace_km": [[-8, 7], [3, 8]], "friction": 0.56 }
  ],
  "imposed": { "fault": "Main", "segment": 2, "slip_m": 1.0 }
}
