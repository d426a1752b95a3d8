{
  "processes": [
    {
      "id": 0,
      "name": "files"
    },
    {
      "id": 1,
      "name": "memory"
    },
    {
      "id": 2,
      "name": "driver"
    }
  ],
  "messages": [
    {
      "label": "alloc",
      "kind": "blocking",
      "from": 0,
      "to": 1,
      "send_row": 0,
      "arrival_row": 3
    },
    {
      "label": "swap out",
      "kind": "blocking",
      "from": 1,
      "to": 2,
      "send_row": 1,
      "arrival_row": 4
    },
    {
      "label": "log",
      "kind": "blocking",
      "from": 2,
      "to": 0,
      "send_row": 2,
      "arrival_row": 5
    }
  ]
}
