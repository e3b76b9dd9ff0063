{
  "range": {
    "narrowest": 30,
    "widest": 78,
    "height": 14
  },
  "pages": [
    {
      "name": "Inbox",
      "role": "screen",
      "controls": [
        {
          "kind": "piece",
          "label": "Header",
          "across": {
            "position": 1,
            "length": 60,
            "start": {
              "line": "start",
              "gap": 0
            },
            "end": {
              "line": "end",
              "gap": 0
            }
          },
          "down": {
            "position": 0,
            "length": 1
          }
        },
        {
          "kind": "field",
          "label": "Search",
          "across": {
            "position": 1,
            "length": 21,
            "start": {
              "line": "start",
              "gap": 1
            },
            "end": {
              "control": 2,
              "line": "start",
              "gap": 2
            }
          },
          "down": {
            "position": 1,
            "length": 1,
            "start": {
              "control": 0,
              "line": "end",
              "gap": 1
            }
          }
        },
        {
          "kind": "button",
          "label": "Compose",
          "goes_to": "Compose",
          "across": {
            "position": 1,
            "length": 11,
            "end": {
              "line": "end",
              "gap": 1
            }
          },
          "down": {
            "position": 1,
            "length": 1,
            "start": {
              "control": 1,
              "line": "start",
              "gap": 0
            }
          }
        },
        {
          "kind": "list",
          "label": "Folders",
          "across": {
            "position": 1,
            "length": 14,
            "start": {
              "line": "start",
              "gap": 1
            }
          },
          "down": {
            "position": 3,
            "length": 5,
            "start": {
              "control": 1,
              "line": "end",
              "gap": 1
            },
            "end": {
              "line": "end",
              "gap": 0
            }
          }
        },
        {
          "kind": "list",
          "label": "Unread messages",
          "across": {
            "position": 1,
            "length": 31,
            "start": {
              "control": 3,
              "line": "end",
              "gap": 1
            },
            "end": {
              "line": "end",
              "gap": 1
            }
          },
          "down": {
            "position": 0,
            "length": 5,
            "start": {
              "control": 3,
              "line": "start",
              "gap": 0
            },
            "end": {
              "line": "end",
              "gap": 0
            }
          }
        }
      ]
    },
    {
      "name": "Compose",
      "role": "screen",
      "controls": [
        {
          "kind": "piece",
          "label": "Header",
          "across": {
            "position": 1,
            "length": 60,
            "start": {
              "line": "start",
              "gap": 0
            },
            "end": {
              "line": "end",
              "gap": 0
            }
          },
          "down": {
            "position": 0,
            "length": 1
          }
        },
        {
          "kind": "field",
          "label": "To",
          "across": {
            "position": 1,
            "length": 17,
            "start": {
              "line": "start",
              "gap": 1
            },
            "end": {
              "line": "end",
              "gap": 1
            }
          },
          "down": {
            "position": 1,
            "length": 1,
            "start": {
              "control": 0,
              "line": "end",
              "gap": 1
            }
          }
        },
        {
          "kind": "field",
          "label": "Subject",
          "across": {
            "position": 1,
            "length": 22,
            "start": {
              "line": "start",
              "gap": 1
            },
            "end": {
              "line": "end",
              "gap": 1
            }
          },
          "down": {
            "position": 1,
            "length": 1,
            "start": {
              "control": 1,
              "line": "end",
              "gap": 0
            }
          }
        },
        {
          "kind": "button",
          "label": "Send",
          "goes_to": "Inbox",
          "across": {
            "position": 1,
            "length": 12,
            "end": {
              "line": "end",
              "gap": 1
            }
          },
          "down": {
            "position": 1,
            "length": 3,
            "end": {
              "line": "end",
              "gap": 0
            }
          }
        },
        {
          "kind": "button",
          "label": "Discard this draft",
          "goes_to": "Inbox",
          "across": {
            "position": 1,
            "length": 22,
            "start": {
              "line": "start",
              "gap": 1
            }
          },
          "down": {
            "position": 1,
            "length": 3,
            "end": {
              "line": "end",
              "gap": 0
            }
          }
        },
        {
          "kind": "field",
          "label": "Message",
          "across": {
            "position": 1,
            "length": 22,
            "start": {
              "line": "start",
              "gap": 1
            },
            "end": {
              "line": "end",
              "gap": 1
            }
          },
          "down": {
            "position": 1,
            "length": 1,
            "start": {
              "control": 2,
              "line": "end",
              "gap": 1
            },
            "end": {
              "control": 3,
              "line": "start",
              "gap": 1
            }
          }
        }
      ]
    },
    {
      "name": "Settings",
      "role": "screen",
      "controls": [
        {
          "kind": "piece",
          "label": "Header",
          "across": {
            "position": 1,
            "length": 60,
            "start": {
              "line": "start",
              "gap": 0
            },
            "end": {
              "line": "end",
              "gap": 0
            }
          },
          "down": {
            "position": 0,
            "length": 1
          }
        },
        {
          "kind": "field",
          "label": "Your name",
          "across": {
            "position": 1,
            "length": 24,
            "start": {
              "line": "start",
              "gap": 1
            },
            "end": {
              "line": "middle",
              "gap": 1
            }
          },
          "down": {
            "position": 1,
            "length": 1,
            "start": {
              "control": 0,
              "line": "end",
              "gap": 1
            }
          }
        },
        {
          "kind": "field",
          "label": "Reply address",
          "across": {
            "position": 1,
            "length": 28,
            "start": {
              "line": "middle",
              "gap": 1
            },
            "end": {
              "line": "end",
              "gap": 1
            }
          },
          "down": {
            "position": 1,
            "length": 1,
            "start": {
              "control": 1,
              "line": "start",
              "gap": 0
            }
          }
        },
        {
          "kind": "list",
          "label": "Accounts",
          "across": {
            "position": 1,
            "length": 24,
            "start": {
              "line": "start",
              "gap": 1
            },
            "end": {
              "line": "end",
              "gap": 1
            }
          },
          "down": {
            "position": 3,
            "length": 5,
            "start": {
              "control": 1,
              "line": "end",
              "gap": 1
            },
            "end": {
              "control": 4,
              "line": "start",
              "gap": 1
            }
          }
        },
        {
          "kind": "button",
          "label": "Done",
          "goes_to": "Inbox",
          "across": {
            "position": 1,
            "length": 8,
            "start": {
              "line": "middle",
              "gap": -4
            }
          },
          "down": {
            "position": 1,
            "length": 1,
            "end": {
              "line": "end",
              "gap": 0
            }
          }
        }
      ]
    },
    {
      "name": "Header",
      "role": "piece",
      "controls": [
        {
          "kind": "text",
          "label": "Pigeon Post",
          "across": {
            "position": 1,
            "length": 11,
            "start": {
              "line": "start",
              "gap": 1
            }
          },
          "down": {
            "position": 0,
            "length": 1
          }
        },
        {
          "kind": "button",
          "label": "Settings",
          "goes_to": "Settings",
          "across": {
            "position": 1,
            "length": 12,
            "end": {
              "line": "end",
              "gap": 1
            }
          },
          "down": {
            "position": 1,
            "length": 1,
            "start": {
              "line": "start",
              "gap": 0
            }
          }
        },
        {
          "kind": "button",
          "label": "Inbox",
          "goes_to": "Inbox",
          "across": {
            "position": 1,
            "length": 9,
            "end": {
              "control": 1,
              "line": "start",
              "gap": 1
            }
          },
          "down": {
            "position": 1,
            "length": 1,
            "start": {
              "line": "start",
              "gap": 0
            }
          }
        }
      ]
    }
  ]
}
