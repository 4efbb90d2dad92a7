{
  "forms": ["be like", "glottal stop", "innit", "this is me", "man as pronoun", "was levelling", "th-fronting"],
  "speakers": [
    {"code": "S1", "counts": {"be like": {"uses": 0, "chances": 19}, "glottal stop": {"uses": 0, "chances": 39}, "innit": {"uses": 0, "chances": 32}, "this is me": {"uses": 0, "chances": 20}, "man as pronoun": {"uses": 0, "chances": 12}, "was levelling": {"uses": 0, "chances": 16}, "th-fronting": {"uses": 0, "chances": 29}}},
    {"code": "S2", "counts": {"be like": {"uses": 8, "chances": 8}, "glottal stop": {"uses": 35, "chances": 35}, "innit": {"uses": 17, "chances": 17}, "this is me": {"uses": 0, "chances": 18}, "man as pronoun": {"uses": 0, "chances": 15}, "was levelling": {"uses": 0, "chances": 1}, "th-fronting": {"uses": 14, "chances": 17}}},
    {"code": "S3", "counts": {"be like": {"uses": 27, "chances": 27}, "glottal stop": {"uses": 9, "chances": 9}, "innit": {"uses": 15, "chances": 15}, "this is me": {"uses": 29, "chances": 30}, "was levelling": {"uses": 37, "chances": 38}, "th-fronting": {"uses": 32, "chances": 33}}},
    {"code": "S4", "counts": {"glottal stop": {"uses": 28, "chances": 29}, "innit": {"uses": 2, "chances": 2}, "this is me": {"uses": 0, "chances": 28}, "man as pronoun": {"uses": 1, "chances": 23}, "was levelling": {"uses": 8, "chances": 18}, "th-fronting": {"uses": 19, "chances": 19}}},
    {"code": "S5", "counts": {"be like": {"uses": 11, "chances": 15}, "glottal stop": {"uses": 20, "chances": 20}, "innit": {"uses": 1, "chances": 28}, "this is me": {"uses": 0, "chances": 34}, "man as pronoun": {"uses": 1, "chances": 39}, "was levelling": {"uses": 0, "chances": 14}, "th-fronting": {"uses": 0, "chances": 28}}},
    {"code": "S6", "counts": {"be like": {"uses": 19, "chances": 20}, "glottal stop": {"uses": 33, "chances": 35}, "innit": {"uses": 5, "chances": 9}, "this is me": {"uses": 1, "chances": 16}, "man as pronoun": {"uses": 0, "chances": 37}, "was levelling": {"uses": 0, "chances": 15}, "th-fronting": {"uses": 0, "chances": 33}}},
    {"code": "S7", "counts": {"be like": {"uses": 13, "chances": 28}, "glottal stop": {"uses": 2, "chances": 2}, "innit": {"uses": 0, "chances": 40}, "this is me": {"uses": 0, "chances": 26}, "man as pronoun": {"uses": 0, "chances": 36}, "th-fronting": {"uses": 0, "chances": 13}}},
    {"code": "S8", "counts": {"be like": {"uses": 8, "chances": 21}, "glottal stop": {"uses": 19, "chances": 19}, "innit": {"uses": 0, "chances": 3}, "this is me": {"uses": 0, "chances": 11}, "man as pronoun": {"uses": 0, "chances": 32}, "was levelling": {"uses": 0, "chances": 18}, "th-fronting": {"uses": 0, "chances": 27}}},
    {"code": "S9", "counts": {"be like": {"uses": 9, "chances": 9}, "glottal stop": {"uses": 28, "chances": 29}, "this is me": {"uses": 19, "chances": 38}, "man as pronoun": {"uses": 0, "chances": 15}, "was levelling": {"uses": 0, "chances": 36}, "th-fronting": {"uses": 7, "chances": 11}}},
    {"code": "S10", "counts": {"be like": {"uses": 1, "chances": 39}, "glottal stop": {"uses": 0, "chances": 21}, "innit": {"uses": 0, "chances": 36}, "this is me": {"uses": 0, "chances": 40}, "man as pronoun": {"uses": 1, "chances": 35}, "was levelling": {"uses": 0, "chances": 13}, "th-fronting": {"uses": 0, "chances": 34}}},
    {"code": "S11", "counts": {"be like": {"uses": 1, "chances": 21}, "glottal stop": {"uses": 0, "chances": 15}, "innit": {"uses": 0, "chances": 14}, "this is me": {"uses": 0, "chances": 33}, "man as pronoun": {"uses": 0, "chances": 14}, "was levelling": {"uses": 0, "chances": 11}, "th-fronting": {"uses": 0, "chances": 13}}},
    {"code": "S12", "counts": {"be like": {"uses": 21, "chances": 21}, "glottal stop": {"uses": 27, "chances": 27}, "innit": {"uses": 36, "chances": 36}, "this is me": {"uses": 1, "chances": 17}, "was levelling": {"uses": 20, "chances": 26}, "th-fronting": {"uses": 24, "chances": 25}}},
    {"code": "S13", "counts": {"be like": {"uses": 29, "chances": 30}, "glottal stop": {"uses": 27, "chances": 27}, "innit": {"uses": 36, "chances": 38}, "was levelling": {"uses": 0, "chances": 18}, "th-fronting": {"uses": 5, "chances": 12}}},
    {"code": "S14", "counts": {"glottal stop": {"uses": 39, "chances": 40}, "innit": {"uses": 24, "chances": 24}, "man as pronoun": {"uses": 16, "chances": 37}, "was levelling": {"uses": 2, "chances": 9}, "th-fronting": {"uses": 31, "chances": 32}}}
  ]
}
