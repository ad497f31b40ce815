{
  "word_bits": 64,
  "variants": [
    {
      "name": "raw",
      "tag": "",
      "is_retired": false,
      "fields": [
        {
          "name": "above",
          "bits": 0,
          "shift": 0
        },
        {
          "name": "all",
          "bits": 64,
          "shift": 0
        }
      ]
    }
  ],
  "free_words": "0"
}
