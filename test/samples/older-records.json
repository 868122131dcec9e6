{
  "families": {
    "catalog": {
      "revisions": {
        "A.png": {"picture": "A.png", "place": {"video": "the", "alternative": "boss"}, "made": "2027-01-08T04:21:09.220458Z", "arrival": 0},
        "B.png": {"picture": "B.png", "place": {"video": "the", "alternative": "countdown"}, "made": "2027-01-08T04:21:09.245142Z", "arrival": 1},
        "C.png": {"picture": "C.png", "place": {"video": "space", "alternative": "main"}, "made": "2027-01-08T04:21:09.264822Z", "arrival": 2},
        "D.png": {"picture": "D.png", "place": {"video": "101", "alternative": "main"}, "made": "2027-01-08T04:21:09.285040Z", "arrival": 3},
        "E.png": {"picture": "E.png", "place": {"video": "face", "alternative": "main"}, "made": "2027-01-08T04:21:09.305688Z", "arrival": 4},
        "F.png": {"picture": "F.png", "place": {"video": "dev", "alternative": "main"}, "made": "2027-01-08T04:21:09.322077Z", "arrival": 5},
        "G.png": {"picture": "G.png", "place": {"video": "dev-update-13", "alternative": "main"}, "made": "2027-01-08T04:21:09.337882Z", "arrival": 6},
        "H.png": {"picture": "H.png", "place": {"video": "etna", "alternative": "main"}, "made": "2027-01-08T04:21:09.366227Z", "arrival": 7},
        "I.png": {"picture": "I.png", "place": {"video": "etna", "alternative": "main"}, "made": "2027-01-08T04:21:09.392458Z", "arrival": 8}
      },
      "files": {
        "the final boss.png": "A.png",
        "the final countdown.png": "B.png",
        "the final frontier.png": "C.png",
        "101/final.png": "D.png",
        "101/face.png": "E.png",
        "dev update 12 final.png": "F.png",
        "dev update 13 final.png": "G.png",
        "volcano.png": "H.png",
        "oops.png": "I.png"
      },
      "pins": {
        "the": "A.png"
      }
    },
    "routes": {
      "the": {"video": "the", "alternative": "main"},
      "theboss": {"video": "the", "alternative": "boss"},
      "thecountdown": {"video": "the", "alternative": "countdown"},
      "thefrontier": {"video": "space", "alternative": "main"},
      "101.": {"video": "101", "alternative": "main"},
      "face": {"video": "face", "alternative": "main"},
      "dev": {"video": "dev", "alternative": "main"},
      "volcano": {"video": "etna", "alternative": "main"},
      "oops": {"video": "etna", "alternative": "main"}
    },
    "corrected": {
      "dev update 13 final.png": {"video": "dev-update-13", "alternative": "main"},
      "oops.png": {"video": "etna", "alternative": "main"}
    }
  }
}
