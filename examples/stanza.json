{
  "title": "Egill in a storm, with invented variants",
  "rule_set": "RULE_SET",
  "meter": "dróttkvætt",
  "stanza": {
    "manuscripts": ["A", "B", "C"],
    "lines": [
      ["Þél høggr",
       [{"text": "stórt", "manuscripts": ["A", "C"]}, {"text": "hart", "manuscripts": ["B"]}],
       "fyr stáli"],
      ["stafnkvígs á veg jafnan"],
      ["út með éla meitli"],
      ["andærr",
       [{"text": "jǫtunn", "manuscripts": ["A", "B"]}, {"text": "jötunn", "manuscripts": ["C"]}],
       "vandar,"],
      ["en sval-búinn selju"],
      ["sverfr eirar vanr þeiri"],
      ["Gestils ǫlpt með gustum"],
      ["gandr of stál fyr brandi."]
    ]
  }
}
