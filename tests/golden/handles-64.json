{
  "word_bits": 64,
  "variants": [
    {
      "name": "file",
      "tag": "0",
      "is_retired": false,
      "fields": [
        {
          "name": "generation",
          "bits": 31,
          "shift": 32
        },
        {
          "name": "index",
          "bits": 32,
          "shift": 0
        }
      ]
    },
    {
      "name": "none",
      "tag": "1000000000000000000000000000000000000000000000000000000000000000",
      "is_retired": false,
      "fields": []
    },
    {
      "name": "socket",
      "tag": "1000000000000001",
      "is_retired": true,
      "fields": [
        {
          "name": "port",
          "bits": 16,
          "shift": 32
        },
        {
          "name": "reserved",
          "bits": 0,
          "shift": 0
        },
        {
          "name": "address",
          "bits": 32,
          "shift": 0
        }
      ]
    },
    {
      "name": "timer",
      "tag": "11",
      "is_retired": false,
      "fields": [
        {
          "name": "value",
          "bits": 62,
          "shift": 0
        }
      ]
    },
    {
      "name": "flag",
      "tag": "100000000000000000000000000000000000000000000000000000000000001",
      "is_retired": false,
      "fields": [
        {
          "name": "value",
          "bits": 1,
          "shift": 0
        }
      ]
    },
    {
      "name": "pipe",
      "tag": "1000000000000000000000000000001",
      "is_retired": false,
      "fields": [
        {
          "name": "value",
          "bits": 33,
          "shift": 0
        }
      ]
    },
    {
      "name": "socket2",
      "tag": "1000000000000010",
      "is_retired": false,
      "fields": [
        {
          "name": "value",
          "bits": 48,
          "shift": 0
        }
      ]
    },
    {
      "name": "closed",
      "tag": "1000000000000000000000000000000000000000000000000000000000000001",
      "is_retired": false,
      "fields": []
    }
  ],
  "free_words": "4611123059884031996"
}
