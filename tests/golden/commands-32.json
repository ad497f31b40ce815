{
  "word_bits": 32,
  "variants": [
    {
      "name": "stop",
      "tag": "00000000000000000000000000000000",
      "is_retired": true,
      "fields": []
    },
    {
      "name": "move",
      "tag": "01",
      "is_retired": false,
      "fields": [
        {
          "name": "x",
          "bits": 15,
          "shift": 15
        },
        {
          "name": "y",
          "bits": 15,
          "shift": 0
        }
      ]
    },
    {
      "name": "color",
      "tag": "00000001",
      "is_retired": true,
      "fields": [
        {
          "name": "red",
          "bits": 8,
          "shift": 16
        },
        {
          "name": "green",
          "bits": 8,
          "shift": 8
        },
        {
          "name": "blue",
          "bits": 8,
          "shift": 0
        }
      ]
    },
    {
      "name": "wait",
      "tag": "0000000000000001",
      "is_retired": false,
      "fields": [
        {
          "name": "value",
          "bits": 16,
          "shift": 0
        }
      ]
    },
    {
      "name": "jump",
      "tag": "1",
      "is_retired": false,
      "fields": [
        {
          "name": "value",
          "bits": 31,
          "shift": 0
        }
      ]
    },
    {
      "name": "color2",
      "tag": "00000010",
      "is_retired": false,
      "fields": [
        {
          "name": "value",
          "bits": 24,
          "shift": 0
        }
      ]
    },
    {
      "name": "say \"é\"\n",
      "tag": "00000000001",
      "is_retired": false,
      "fields": [
        {
          "name": "value",
          "bits": 21,
          "shift": 0
        }
      ]
    },
    {
      "name": "resume",
      "tag": "00000000000000000000000000000001",
      "is_retired": false,
      "fields": []
    }
  ],
  "free_words": "1038024702"
}
